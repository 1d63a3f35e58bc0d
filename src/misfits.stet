// The 422 reply to a plan that runs over its period, or short of it.
import json { Json }
import server/http { Response }
import ./timeline { Misfit }

// An error's usual fields, and the minutes as a number too.
data Refusal is Json {
  error: Text,
  message: Text,
  minutes_over: Int? = none,
  minutes_short: Int? = none,
}

// The reply is a 422 whose JSON has the minutes over or short, and not both.
pub spec fn tells_excess(reply: Response, excess: Int) -> Bool {
  reply.status == 422 and reply.bytes() is some(body) and any refusal: Refusal {
    json.spells(body, refusal)
      and if excess > 0 {
        refusal.error == "runs_over"
          and refusal.minutes_over == excess
          and refusal.minutes_short is none
      } else {
        refusal.error == "runs_short"
          and refusal.minutes_short == -excess
          and refusal.minutes_over is none
      }
  }
}

pub fn refuse(misfit: Misfit) -> Response {
  claim result.status == 422
  claim every excess: Int {
    if misfit.reports(excess) { tells_excess(result, excess) }
  }

  refusal = match misfit {
    :over(minutes) => Refusal {
      error: "runs_over",
      message: "The activities run {minutes.with_noun("minute", "minutes")} over the period.",
      minutes_over: minutes,
    }
    :short(minutes) => Refusal {
      error: "runs_short",
      message: "The activities run {minutes.with_noun("minute", "minutes")} short of the period.",
      minutes_short: minutes,
    }
  }

  http.json(422, json.encode(refusal))
}
