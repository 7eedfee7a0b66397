import ./samples { cm, log }

type Small = Int where 0 <= it <= 7
data Drawn { length: Small, top: Small, worth: Small }

test "the gain is what each log would fetch above its other offer" (drawn: List<Drawn>) {
  (edges, cuts) = ([0, 2, 3, 6], [2, 3, 6])
  logs = drawn.map(each => {
    past = log(each.length, each.top)
    Contested { log: past, elsewhere: past.area() * each.worth }
  })

  rivals =
    Rivals.of(edges.map(edge => Distance(cm(edge))), cuts.map(cut => Distance(cm(cut))), logs)
  for at, cut in cuts {
    for strip in 0..edges.size - 1 {
      held =
        drawn.filter(each => each.length >= cut and edges[strip] <= each.top < edges[strip + 1])
      for worth in 0..=8 {
        expect rivals.gain(at, strip, worth)
          == held.sum(each => log(each.length, each.top).area() * max(worth - each.worth, 0))
      }
    }
  }
}
