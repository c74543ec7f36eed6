import ../customers { frank, gloria }
import ../plays

fn distance(a: Point, b: Point) -> F64 { (a.x - b.x).hypot(a.y - b.y) }

test "the drawn roll is the real one, and each turn touches the one beneath" {
  job = plays.by_beats(gloria, plays.five_star_for(gloria)).job
  pose = Pose(job)
  drawn = slices(job, pose, -800.0)
  expect drawn.size == job.roll.strips.size
  for i in 360..drawn.size { expect distance(drawn[i].under, drawn[i - 360].over) < 0.001 }

  farthest =
    drawn.map(slice => distance(slice.over, pose.spindle())).max() else panic("nothing was drawn")
  expect farthest.is_near(F64(job.roll.reach()) / 1000.0, 0.001)
}

test "between any two ticks, the mattress is drawn in order and in one piece" {
  var job = Job(frank.sections())
  while not job.is_finished() {
    before = Pose(job)
    job.tick(job.position % 16 < 12)
    drawn = slices(job, before.toward(Pose(job), F64(job.position % 4) / 4.0), -4000.0)
    expect drawn[0].along <= 0.0 and drawn[drawn.size - 1].along > 318.0
    for i in 1..drawn.size {
      expect 0.0 < drawn[i].along - drawn[i - 1].along <= 2.0
      expect distance(drawn[i].under, drawn[i - 1].under) < 40.0
    }
  }
}
