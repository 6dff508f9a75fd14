import time

fn link(teacher: Str, learner: Str, steps: Size) -> Link {
  Link {
    learner_id: learner,
    learner,
    teacher_id: teacher,
    teacher,
    steps,
    night: time.date(Moment.epoch()),
    is_here: true,
    is_mine: learner == "Di",
    may_undo: false,
  }
}

test "a teacher sits level with the middle of their lines, and each guide has her own tree" {
  chart = Chart([
    link("Ann", "Cy", 2),
    link("Ann", "Di", 2),
    link("Noor", "Ann", 1),
    link("Omar", "Ed", 1),
    link("Noor", "Bo", 1),
  ])

  expect chart.stars.map(it => "{it.name} {it.row.to_fixed(1)}")
    == ["Noor 1.0", "Ann 0.5", "Omar 3.0", "Ed 3.0", "Bo 2.0", "Cy 0.0", "Di 1.0"]
  expect chart.rows == 4 and chart.own_line() == [0, 1, 6]
}

test "every learner is drawn once, joined to their teacher, and clear of the others" (
  picks: List<u8>,
) {
  var links = List<Link>()
  for i, pick in picks {
    teacher = links.get(pick % (i + 2))
    added = link(teacher?.learner else "guide {pick % 2}", "{i}", (teacher?.steps else 0) + 1)
    links.push(added)
  }

  Chart { stars, rows } = Chart(links)
  for given in links { expect stars.count(star => star.link == given) == 1 }
  for i, star in stars {
    expect star.teacher.map(at => stars[at].name) == star.link?.teacher
    expect 0.0 <= star.row <= F64(rows - 1)
    expect stars[..i].all(other => other.steps != star.steps or (other.row - star.row).abs() >= 1.0)
  }
}
