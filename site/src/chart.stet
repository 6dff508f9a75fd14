// Lays out a sight's lessons as a tree, with a column for each step from the guide.
import ../../src/lineage { Link }

// `link` is none for a guide. `row` counts from the top, and `teacher` is a position in `stars`.
pub data Star { name: Text, steps: Int, link: Link?, teacher: Int?, row: F64 = 0.0 }

// A teacher always comes before their learners.
pub data Chart { stars: List<Star>, rows: Int }

// Each star gets a band of rows that it shares out among its learners, and sits in the middle of
// it.
pub fn Chart.new(links: [Link]) -> Chart {
  // Nobody is left out, whether or not they're still here.
  claim every link in links { has_star(result.stars, link) }

  var stars = connect(links), rows = 0
  heights = band_heights(stars)
  var next_free = List.filled(stars.size, 0)
  for i in 0..stars.size {
    if stars[i].teacher is some(teacher) {
      next_free[i] = next_free[teacher]
      next_free[teacher] += heights[i]
    } else {
      next_free[i] = rows
      rows += heights[i]
    }

    stars[i].row = F64(next_free[i]) + F64(heights[i] - 1) / 2.0
  }

  Chart { stars, rows }
}

spec fn has_star(stars: [Star], link: Link) -> Bool {
  any star in stars { star.link == link and star.name == link.learner }
}

fn connect(links: [Link]) -> List<Star> {
  claim every link in links { has_star(result, link) }

  // The steps are in the key because a guest who becomes a guide can be drawn as both.
  var stars = List<Star>(), positions = Map<(Text, Int), Int>()
  for link in links.sorted_by(it => it.steps) {
    steps: Int = link.steps
    if steps == 1 and not positions.has((link.teacher_id, 0)) {
      positions[(link.teacher_id, 0)] = stars.size
      stars.push(Star { name: link.teacher, steps: 0, link: none, teacher: none })
    }

    teacher = positions.get((link.teacher_id, steps - 1))
    positions[(link.learner_id, steps)] = stars.size
    stars.push(Star { name: link.learner, steps, link, teacher })
  }

  stars
}

// A band has a row for each line that ends in it.
fn band_heights(stars: [Star]) -> List<Int> {
  var heights = List.filled(stars.size, 0)
  for i, star in reverse stars {
    heights[i] = max(heights[i], 1)
    if star.teacher is some(teacher) { heights[teacher] += heights[i] }
  }

  heights
}

// Returns the positions of the stars from the guide to the user, if the user has learned this.
pub fn Chart.own_line(self) -> List<Int> {
  var line = List<Int>()
  var next: Int? = @stars.find_where(star => star.link?.is_mine == true)
  while next is some(position) {
    line.push(position)
    next = @stars[position].teacher
  }

  line.reversed()
}
