// What several surveys could win back between them. That's often more than the sum of their cards,
// since one shoal can hide behind another. Nothing here is saved.
import ../../share/chart { Berth }
import ../../share/outlook { depth_if_cleared, ships_let_in, verdict_if_cleared }
import ../../share/ranking { Shoal }
import ../../share/verdicts { Ship }
import ./figures { DepthChange }
import ./ship_marks { ShipAndTime }

pub view TripPlanner(shoals: [Shoal], berths: [Berth], ships: [Ship]) {
  var chosen = List<Text>()
  live gaining = berths.filter(berth => depth_if_cleared(berth.route, @chosen) > berth.depth)
  live total = @gaining.sum(berth => depth_if_cleared(berth.route, @chosen) - berth.depth)

  fn choose(id: Str, is_chosen: Bool) {
    @chosen.retain(other => other != id)
    if is_chosen { @chosen.push(id) }
  }

  <aside class="card stack planner" aria-label="Plan a trip">
    <hgroup>
      <h3>"Plan a trip"</h3>
      <p>"One shoal can hide another. Tick several to see what they could win back together."</p>
    </hgroup>
    <div class="choices">
      for shoal in shoals key shoal.stretch.id {
        id = shoal.stretch.id
        <label>
          <input type="checkbox" checked={@chosen.has(id)} on.change={choose(id, checked)}/>
          "Survey {shoal.stretch.name}"
        </label>
      }
    </div>
    if shoals.any(shoal => @chosen.has(shoal.stretch.id)) {
      <p role="status">
        if @gaining.is_empty() {
          "No berth would be any deeper."
        } else {
          <strong>"Up to {@total} m over {@gaining.size.with_noun("berth", "berths")}"</strong>
        }
      </p>
      <ul class="stakes">
        for berth in @gaining {
          <li>
            <a href="/berths/{berth.id}">{berth.name}</a>
            <DepthChange from={berth.depth} to={depth_if_cleared(berth.route, @chosen)}/>
          </li>
        }
      </ul>
      if ships.any(ship => ship.verdict() is :held) {
        <ShipsLetIn ships={ships_let_in(ships, @chosen)} chosen={@chosen}/>
      }
    }
  </aside>
}

view ShipsLetIn(ships: [Ship], chosen: [Text]) {
  <p role="status">
    if ships.is_empty() {
      "No held ship would be let in."
    } else {
      <strong>"Would let in {ships.size.with_noun("ship", "ships")}"</strong>
    }
  </p>
  <ul class="stakes let-in">
    for ship in ships {
      <li>
        <ShipAndTime ship={ship}/>
        if verdict_if_cleared(ship, chosen) is :unconfirmed {
          <span class="badge warning">"Still Unconfirmed"</span>
        }
      </li>
    }
  </ul>
}
