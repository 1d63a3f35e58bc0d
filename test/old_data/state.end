
4283405536 8225 20 2 4033
