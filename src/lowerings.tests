// Surveys of a stretch whose listed depth has been lowered by hand.
import server/scenarios
import server/scenarios { wait }
import ./main { play }
import ./small_port { bar_and_quay }

with scenarios

test "a sounding from before a lowering can't undo it, and one from after it can" {
  play(() => {
    port = bar_and_quay()
    _ = port.report(port.bar, ago: 9 * 24h)
    port.lower(port.bar, 7.0)
    expect port.survey(port.bar, 12.0, ago: 8 * 24h).closed == 1
    expect port.depths() == [7.0]
    _ = port.survey(port.bar, 6.5, ago: 7 * 24h)
    expect port.depths() == [6.5]
    wait(2m)
    _ = port.survey(port.bar, 12.0, ago: 1m)
    expect port.depths() == [12.0]
  })
}
