const names: [Name] = ["a", "b", "c", "d", "e"]

// A slow version of the rules in NOTES.md. `links[i][j]` is how old shape i lies to new shape j.
fn expected(links: [List<Link>], shape: Int) -> Outcome {
  var olds = Set.of([shape]), news = Set<Int>()
  for _ in 0..links.size + names.size {
    for i, row in links {
      for j, link in row {
        if link is :apart or not (olds.has(i) or news.has(j)) { continue }
        olds.add(i)
        news.add(j)
      }
    }
  }

  if olds.size == 1 and news.keys() is [only] and links[shape][only] is :similar {
    return :became([names[only]])
  }

  has_loss = olds.any(i => not links[i].has(:in_place))
  has_gain = news.any(j => links.all(row => row[j] is not :in_place))
  if has_loss and has_gain { return :ambiguous }

  kept = news.keys().sorted().filter(j => links[shape][j] is :in_place)
  if kept.is_empty() { :vanished } else { :became(kept.map(j => names[j])) }
}

fn agrees(links: [List<Link>]) -> Bool {
  outcomes(links.size, names[..links[0].size], (i, j) => links[i][j])
    == List.filled_by(links.size, i => expected(links, i))
}

test "up to five shapes are paired by the rules, however they lie" {
  (olds, news) = each((1, 0), (1, 1), (1, 4), (2, 3), (3, 2), (4, 1))
  for number in 0..4.pow(olds * news) {
    expect agrees(List.filled_by(olds, i => {
      List.filled_by(news, j => Link.all[number / 4.pow(i * news + j) % 4])
    }))
  }
}

test "doubt spreads along a row, and stops at a break in it" (chain: [Link; 9]) {
  var links = List.filled(5, List.filled(5, Link.apart))
  for step, link in chain { links[(step + 1) / 2][step / 2] = link }
  expect agrees(links)
}
