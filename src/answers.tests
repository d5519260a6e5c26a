import server/scenarios { kill, move_clock, start }
import ./helpers/moves {
  admitted, feat_number, go_to_work, march, match_feat, miss_feat, set_feat, skip_days,
}
import ./helpers/readings { board_for, deadlines, strikes, try_states, user_id }
import ./helpers/setups { Kellys, kellys_playing, set_feats }
import ./main { play }
import ./days
import ./games
import ./household

test "each player has their own deadline, which follows their days" with scenarios {
  play(() => {
    Kellys { mom, dad, kit } = kellys_playing()
    go_to_work(dad, 3, 16)
    set_feat(mom)
    expect deadlines(mom) == ["2027-03-18", "2027-03-04"]
    kit.send(Server.days.mark_day(march(4), :exam))
    dad.send(Server.days.mark_day(march(10), none))
    expect deadlines(mom) == ["2027-03-17", "2027-03-05"]
  })
}

test "a report counts until midnight on the third free day, and then it's a strike for good"
    with scenarios {
  play(() => {
    Kellys { mom, dad, kit } = kellys_playing()
    set_feat(mom)
    move_clock(86h + 55m)
    match_feat(dad)
    expect strikes(mom) == [0, 0, 0]
    move_clock(10m)
    go_to_work(kit, 5, 9)
    expect match_feat(kit) fails e
      and e.message == "Your three free days are up, so that was a strike."
    expect strikes(mom) == [0, 0, 1] and try_states(mom) == [:matched, :ran_out(march(4))]
  })
}

test "a miss is one strike, which can't be taken back or given again" with scenarios {
  play(() => {
    Kellys { mom, dad, kit } = kellys_playing()
    set_feat(mom)
    miss_feat(kit)
    expect kit.send(Server.answers.report(feat_number(1), each(true, false), "")) fails e
      and e.message == "You've already answered that feat."
    expect miss_feat(mom) fails e and e.message == "That feat isn't one for you to answer."
    expect mom.send(Server.feats.call_off(feat_number(1))) fails e
      and e.message == "That feat has already given a strike, so it stands."
    match_feat(dad)
    skip_days(10)
    expect strikes(mom) == [0, 0, 1]
  })
}

test "the fifth strike puts a player out, and their other feats are dropped" with scenarios {
  play(() => {
    family = kellys_playing()
    Kellys { mom, dad, kit } = family
    set_feats(family, 6)
    for number in 1..=4 { miss_feat(kit, number) }
    expect board_for(mom).players[2].standing is :playing
    miss_feat(kit, 5)
    expect board_for(mom).players[2].standing is :out and try_states(mom)[1] is :dropped
    expect match_feat(kit, 6) fails e and e.message == "You're out of this game."

    set_feat(mom)
    expect board_for(mom).feats[0].tries.map(it => it.name) == ["Dad"]
    set_feat(dad)
    expect set_feat(kit) fails e and e.kind is :forbidden
    match_feat(mom, 8)
    skip_days(8)
    expect strikes(mom) == [0, 5, 5] and board_for(kit).headline == :won("Mom")
    expect board_for(kit).feats[2].tries.all(it => it.state is :dropped)
  })
}

test "no strike comes from a feat that's called off, or a game that has ended" with scenarios {
  play(() => {
    Kellys { mom, kit, .. } = kellys_playing()
    set_feat(mom)
    mom.send(each(Server.feats.call_off(feat_number(1)), Server.games.end(1)))
    expect miss_feat(kit) fails e
      and ["That feat was called off.", "That game is over."].has(e.message)
    skip_days(10)
    expect strikes(mom) == [0, 0, 0]
  })
}

test "nobody answers a feat from before they were dealt in, or after they left" with scenarios {
  play(() => {
    Kellys { mom, kit, .. } = kellys_playing()
    set_feat(mom)
    ava = admitted(mom, "Ava")
    expect match_feat(ava) fails e and e.message == "You aren't playing in this game."
    mom.send(Server.games.deal_in(1, user_id(ava)))
    expect match_feat(ava) fails e and e.message == "That feat isn't one for you to answer."
    kit.send(Server.household.leave())
    skip_days(10)
    expect strikes(mom) == [0, 1, 0, 0]
  })
}

test "a miss is saved once, even if the server crashes or its disk fails" with scenarios {
  play(() => {
    Kellys { mom, kit, .. } = kellys_playing()
    set_feat(mom)
    same_call = kit.with_header("idempotency-key", "first-miss")
    _ = simulate(() => same_call.post_call(Server.answers.report(feat_number(1), false, "")))
    miss_feat(same_call)
    expect strikes(mom) == [0, 0, 1]
  })
}

test "deadlines that pass while the server is down still count" with scenarios {
  play(() => {
    Kellys { mom, dad, .. } = kellys_playing()
    go_to_work(dad, 2, 15)
    set_feat(mom)
    kill()
    skip_days(6)
    start([])
    expect strikes(mom) == [0, 0, 1] and deadlines(mom) == ["2027-03-18", "none"]
  })
}
