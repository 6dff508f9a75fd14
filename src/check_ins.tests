import server/scenarios { move_clock }
import ./helpers { Evening, book, march, usual_evening }
import ./lessons
import ./lineage
import ./main { play }
import ./plans
import ./sights
import ./wishes

with scenarios

test "someone who has only joined isn't paired or counted, and has no part in a drawing" {
  play(() => {
    (Evening { noor, vega, ann, .. }, sam) = (usual_evening(), book("Sam", 2))
    sam.client.send(Server.wishes.make(vega))
    expect sam.client.send(Server.plans.for_guest()).learning.is_empty()
    expect sam.client.send(Server.lineage.of(vega)).is_empty()
    expect sam.client.send(Server.lessons.confirm(vega, ann.id)) fails e
      and e.message == "Ask the guide to check you in first."
    expect noor.send(Server.lessons.mark_taught(vega, sam.id)) fails e
      and e.message == "Only a guest who has been checked in can be marked."

    expect ann.client.send(Server.plans.for_guest()).teaching.map(it => it.learner.name) == ["Di"]
    expect sam.client.send(Server.sights.one(vega)).waiting == 1
    expect noor.send(Server.plans.for_guide()).guests_here == 3
  })
}

test "a guest who has left isn't paired just because they enter a new date" {
  play(() => {
    Evening { ann, di, .. } = usual_evening()
    ann.change_stay(stay => { stay.leaves_on = march(1) })
    move_clock(24h)
    ann.change_stay(stay => { stay.leaves_on = march(3) })
    expect di.teacher() == "Ben"
  })
}
