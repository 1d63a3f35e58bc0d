import json { Json }
import server/scenarios { Reply, TestClient }
import ./helpers {
  Loss, School, SentActivity, activity, id_of, plan_json, set_department, with_school,
}

test "case is ignored as it is in periods' names" {
  expect Search("STRASSE").matches("Die Straße") and Search("ß").matches("STRASSE")
  expect Search("ΚΟΣ").matches("κοσμος") and Search("ΜΟΣ").matches("κοσμος")
}

test "accents count, however they're typed" {
  title = each("Café", "Cafe\u{301}")
  expect Search(each("CAFÉ", "CAFE\u{301}")).matches(title)
  expect not Search("cafe").matches(title) and not Search(title).matches("Cafe")
}

test "an accent counts on a letter that has no single character for it" {
  expect not Search("x").matches("Find x\u{304}") and Search("X\u{304}").matches("Find x\u{304}")
  expect Search("x").matches("x\u{304} and x")
  expect Search("x\u{304}x").matches("x\u{304}x\u{304}x")
}

fn chars_with(property: Str) -> List<Char> {
  ranges = unicode.property_ranges(property) else panic("Unicode has that property")
  var chars = List<Char>()
  for range in ranges.chunks(2) {
    for code in range[0]..=range[1] {
      chars.push(Char.of(u32(code)) else panic("it's a character"))
    }
  }

  chars
}

// This goes by Unicode's own lists, and not by the search's rule.
test "every diacritic that sits on a letter counts, even behind an invisible character" {
  attached = Set.of(chars_with("Grapheme_Extend")).difference(Set.of(chars_with("Spacing_Mark")))
  enclosing = chars_with("Enclosing_Mark")
  for accent in chars_with("Diacritic") {
    // Ignoring case turns the iota under "ᾳ" into a letter.
    if not attached.has(accent) or enclosing.has(accent) or accent == '\u{345}' { continue }
    for between in ["", "\u{34f}", "\u{fe0f}\u{200d}"] {
      title = "王{between}{accent}"
      expect not Search("王").matches(title) and not Search("王{between}").matches(title)
      expect Search(title).matches(title) and Search("王").matches("{title}王")
    }
  }
}

test "a spacing mark, a sign or an invisible character isn't an accent" {
  for next in chars_with(
    each("Spacing_Mark", "Punctuation", "Symbol", "Default_Ignorable_Code_Point")
  ) {
    expect Search("王").matches("王{next}")
  }
}

test "only the white space at either end is dropped" {
  expect Search("\u{a0}\tcell w\n").matches("Plant cell walls")
  expect not Search("cell  w").matches("Plant cell walls")
  expect Search(" \u{a0}\t").is_blank()
}

test "a title finds itself" (title: Text) { expect Search(title).matches(title) }

const all_five: List<Text> = ["Cells", "Forces", "Plant cell walls", "Énergie", "100% yield"]
const quiz: List<SentActivity> = [activity("Quiz", 50, "In pairs")]
const no_matches = `{"items":[],"next":null}`

// Ann has shared `all_five`, and Bo has borrowed the first three. The scene is given their ids.
fn with_five_plans(scene: fn(School, [Text])) {
  with_school(school => {
    ids = all_five.map(title => school.share_plan(school.ann, title, quiz))
    for id in ids[..3] { expect school.bo.put("/borrowed/{id}", "").status() == 204 }
    scene(school, ids)
  })
}

fn search(teacher: TestClient, path: Str, q: Str, limit: Int = 50, from: Str = "") -> Reply {
  teacher.get("{path}?q={q.percent_encode()}&limit={limit}&from={from}")
}

// A plan has a title, and a loan has a plan unless it's withdrawn.
data Item is Json { title: Text?, plan: Titled? }
data Titled is Json { title: Text }

fn titles(page: Reply) -> List<Text> {
  items = json.decode<List<Item>>(page.json_at("items"))
  items.map(item => copy (item.title else item.plan?.title else "(withdrawn)"))
}

fn retitle(teacher: TestClient, path: Str, title: Str) {
  expect teacher.patch(path, plan_json(title)).status() is 200 | 201
}

test "a search finds a piece of a title, in any case" with scenarios {
  with_five_plans((school, _) => {
    (ann, bo) = (school.ann, school.bo)
    for (teacher, path) in [(ann, "/plans"), (bo, "/shared"), (bo, "/borrowed")] {
      for q in ["cell", "CELL", " cell "] {
        expect titles(search(teacher, path, q)) == ["Cells", "Plant cell walls"]
      }

      expect titles(search(teacher, path, "cell w")) == ["Plant cell walls"]
      expect titles(teacher.get("{path}?q=cell+w")) == ["Plant cell walls"]
      expect search(teacher, path, "plant walls").body == no_matches
    }
  })
}

test "a search is for plain text, with its accents, in titles alone" with scenarios {
  with_five_plans((school, _) => {
    for q in ["ÉNER", "éner"] {
      expect titles(search(school.bo, "/shared", q)) == ["Énergie"]
    }

    expect titles(search(school.bo, "/shared", "%")) == ["100% yield"]
    for q in ["energie", "c.ll", "*", "Quiz", "pairs", "ann"] {
      expect search(school.bo, "/shared", q).body == no_matches
    }
  })
}

test "a match doesn't end between a letter and its accent, in any script" with scenarios {
  with_school(school => {
    cases: List<(Text, Text, Bool)> = [
      ("F", "F\u{20d7} = ma", false),
      ("ba", "ba\u{1dc4}", false),
      ("तेज", "तेज\u{93c}", false),
      ("ｶ", "ｶﾞｽ", false),
      ("\u{5e9}", "\u{5e9}\u{5b8}\u{5c1}\u{5dc}", false),
      ("\u{639}", "\u{639}\u{650}\u{644}\u{645}", false),
      ("F", "F\u{20d7} and F", true),
      ("भारत", "भारतीय इतिहास", true),
      ("\u{2764}", "Cells \u{2764}\u{fe0f}", true),
      ("αι", "ᾳ", true),
    ]
    for (q, title, is_found) in cases {
      _ = school.lend_plan(title)
      for (teacher, path) in [
        (school.ann, "/plans"),
        (school.bo, "/shared"),
        (school.bo, "/borrowed"),
      ] {
        expect titles(search(teacher, path, q)).has(title) == is_found
        expect titles(search(teacher, path, title)) == [title]
      }
    }
  })
}

test "a blank search is the whole list" with scenarios {
  with_five_plans((school, _) => {
    for (teacher, path) in [(school.ann, "/plans"), (school.bo, "/shared")] {
      whole = teacher.get(path)
      expect titles(whole) == all_five
      for q in ["", "   "] { expect search(teacher, path, q).body == whole.body }
    }
  })
}

test "a search has at most 200 characters, counting its spaces" with scenarios {
  with_five_plans((school, _) => {
    for path in ["/plans", "/shared", "/borrowed"] {
      longest = search(school.bo, path, "é".repeat(200))
      expect longest.status() == 200 and longest.body == no_matches
      for q in ["é".repeat(201), " ".repeat(201), "cell".pad_end(201)] {
        refusal = search(school.bo, path, q)
        expect refusal.status() == 400 and refusal.text_at("field") == "q"
      }
    }
  })
}

test "the other lists ignore a search" with scenarios {
  with_five_plans((school, ids) => {
    paths: List<Text> = ["/periods", "/departments", "/teachers", "/plans/{ids[0]}/revisions"]
    for path in paths {
      reader = if path == "/teachers" { school.head } else { school.ann }
      expect search(reader, path, "é".repeat(201)).json_at("items")
        == reader.get(path).json_at("items")
    }
  })
}

test "pages count matches, however far apart they are" with scenarios {
  set_time_limit(5m)
  with_five_plans((school, _) => {
    for number in 1..=1_995 { _ = school.share_plan(school.ann, "Lesson {number}", quiz) }

    first = search(school.bo, "/shared", "lesson 199", 4)
    expect titles(first) == ["Lesson 199", "Lesson 1990", "Lesson 1991", "Lesson 1992"]
    second = search(school.bo, "/shared", "lesson 199", 4, first.text_at("next"))
    expect titles(second) == ["Lesson 1993", "Lesson 1994", "Lesson 1995"]

    latest = search(school.bo, "/shared", "lesson 1995", 1)
    expect titles(latest) == ["Lesson 1995"]
    earliest = search(school.bo, "/shared", "cell", 2)
    expect titles(earliest) == ["Cells", "Plant cell walls"]
    for page in [second, latest, earliest] { expect page.json_at("next") == "null" }
  })
}

test "a loan is found by its original's current title, and by its fork's" with scenarios {
  with_five_plans((school, ids) => {
    (ann, bo, cells) = (school.ann, school.bo, ids[0])
    retitle(bo, "/borrowed/{cells}", "Year 7 starter")
    for q in ["starter", "cells"] {
      found = search(bo, "/borrowed", q)
      expect titles(found) == ["Year 7 starter"] and found.text_at("items.0.status") == "forked"
    }

    retitle(ann, "/plans/{cells}", "Microscopes")
    behind = search(bo, "/borrowed", "micro")
    expect titles(behind) == ["Year 7 starter"] and behind.int_at("items.0.newer") == 2
    expect search(bo, "/borrowed", "cells").body == no_matches
  })
}

test "among plans, a fork goes by its own title alone" with scenarios {
  with_five_plans((school, ids) => {
    bo = school.bo
    retitle(bo, "/borrowed/{ids[0]}", "Year 7 starter")
    expect bo.put("/plans/{bo.get("/plans").text_at("items.0.id")}/share", "").status() == 204
    for path in ["/plans", "/shared"] {
      expect titles(search(bo, path, "starter")) == ["Year 7 starter"]
      expect not titles(search(bo, path, "cells")).has("Year 7 starter")
    }

    expect search(bo, "/plans", "cells").body == no_matches
  })
}

test "a loan is found once, and not by a deleted original" with scenarios {
  with_five_plans((school, ids) => {
    bo = school.bo
    retitle(bo, "/borrowed/{ids[1]}", "Forces for Year 8")
    retitle(bo, "/borrowed/{ids[0]}", "Mine")
    for id in [ids[0], ids[2]] { expect school.ann.delete("/plans/{id}").status() == 204 }

    expect titles(search(bo, "/borrowed", "forces")) == ["Forces for Year 8"]
    expect titles(search(bo, "/borrowed", "mine")) == ["Mine"]
    expect search(bo, "/borrowed", "cell").body == no_matches
    for q in ["", "   "] {
      expect titles(search(bo, "/borrowed", q)) == ["Mine", "Forces for Year 8", "(withdrawn)"]
    }
  })
}

test "an original that the borrower may not see has no title to match" with scenarios {
  with_five_plans((school, ids) => {
    (ann, bo, forces) = (school.ann, school.bo, ids[1])
    has_fork = each(false, true)
    if has_fork { retitle(bo, "/borrowed/{forces}", "Mine") }
    school.put_out_of_reach(forces, each(Loss.withdrawn, Loss.owner_moved, Loss.borrower_moved))

    expect search(bo, "/borrowed", "forces").body == no_matches
    retitle(ann, "/plans/{forces}", "Exam answers")
    expect search(bo, "/borrowed", "exam").body == no_matches
    expect titles(search(bo, "/borrowed", "mine")).has("Mine") == has_fork

    for teacher in [ann, bo] {
      _ = set_department(school.head, id_of(teacher), school.science)
    }

    expect ann.put("/plans/{forces}/share", "").status() == 204
    expect search(bo, "/borrowed", "exam").text_at("items.0.id") == forces
  })
}
