import server/scenarios { Peers, becomes_true, checkpoint, consistently, set_peer }
import ./office { Team, hire_team, with_server }
import ./test_bank { TestBank }

with scenarios, Peers = TestBank {}

fn is_transmitted_within(time: Duration, team: Team, reference: Str) -> Bool {
  becomes_true(time, () => team.status_of(reference) == "transmitted")
}

test "a batch goes to the bank when it's sealed, and not before" {
  with_server(() => {
    team = hire_team()
    since = checkpoint()
    _ = (team.drafted(), team.approved())
    expect consistently(5s, () => since.outgoing_calls("").is_empty())

    reference = team.sealed()
    expect is_transmitted_within(1s, team, reference)
    expect Peers.accepted.keys() == [reference]
    expect Peers.accepted.values()[0].payments.map(payment => payment.amount.units)
      == [120_050, 5025]
    expect team.look_at(reference).int_at("transmission.sends") == 1
  })
}

test "a batch stays sealed while the bank is down, and goes when it's back" {
  with_server(() => {
    team = hire_team()
    set_peer("bank", :down)
    reference = team.sealed()
    expect consistently(20s, () => team.status_of(reference) == "sealed")
    expect team.look_at(reference).text_at("transmission.problem") == "no_answer"

    set_peer("bank", :ok)
    expect is_transmitted_within(1m, team, reference)
    expect not team.look_at(reference).contains("problem")
  })
}
