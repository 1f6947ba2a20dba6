import ./budget { Counts }
import ./timeline { Span }

fn Losses.lose(edit self, server: Name, to: Second, now: Second) {
  span = Span { from: to - 5, to }
  @add(Report { service: "shop", server, span, counts: Counts {} }, :full, now)
}

fn Losses.shown(self, now: Second) -> List<Text> {
  @this_month("shop", now).map(((_, loss)) => "{loss.server} {loss.at}")
}

test "the loss with the latest date is kept, or on a tie the first to arrive" {
  var losses = Losses()
  losses.lose("a", 90, now: 100)
  losses.lose("b", 120, now: 100)
  losses.lose("c", each(99, 100, 130), now: 100)
  expect losses.shown(100) == ["b 100"]
  expect losses.this_month("mail", 100) == []
}

test "a loss is shown from 30 seconds before its date until its whole minute is thirty days old" {
  var losses = Losses()
  losses.lose("a", 120, now: 120)
  expect losses.shown(each(90, month + 179)) == ["a 120"]
  expect losses.shown(each(89, month + 180)) == []
}

test "an earlier loss replaces one that's dated over 30 seconds ahead" {
  var losses = Losses()
  losses.lose("a", 120, now: 120)
  losses.lose("b", 50, now: 90)
  expect losses.shown(120) == ["a 120"]

  losses.lose("b", 50, now: 89)
  expect losses.shown(120) == ["b 50"]
}
