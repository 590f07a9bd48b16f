import tasks
import unicode
import server/scenarios { anonymous, kill, start }
import ./scenes { add_team, commissioner, sign_up, with_server }

with scenarios

test "the commissioner gives each coworker one team, with a name of its own" {
  with_server(() => {
    (boss, ann, _) = (commissioner(), sign_up("ann"), sign_up("bo"))
    expect add_team(anonymous(), "Owls", "ann").status() == 401
    expect add_team(ann, "Owls", "ann").status() == 403
    expect add_team(boss, "Owls", "ann").status() == 201
    expect add_team(boss, "Moles", "ann").text_at("error") == "has_team"
    expect add_team(boss, "OWLS", "bo").text_at("error") == "name_taken"
    expect add_team(boss, "Moles", "cy").text_at("error") == "unknown_manager"
    for name in ["", " Moles", "Mo\nles", "Mo\tles", "m".repeat(41)] {
      expect add_team(boss, name, "bo").status() == 400
    }
  })
}

test "only what a reader can see tells two teams apart" {
  // The ends of each range that Unicode calls invisible, and a Braille cell with no dots.
  ends = unicode.property_ranges("Default_Ignorable_Code_Point") else panic("that's a property")
  unseen = (ends + [0x2800]).map(code => Char.of(u32(code)) else panic("that's a character"))
  with_server(() => {
    (boss, _, _) = (commissioner(), sign_up("ann"), sign_up("bo"))
    expect add_team(boss, "Barn Owls", "ann").status() == 201
    for name in ["Barn  Owls", "Barn Owls\u{200b}"] {
      expect add_team(boss, name, "bo").status() == 409
    }

    for c in unseen {
      refusal = if c.is_unsafe_to_print() { 400 } else { 409 }
      for name in ["{c} barn owls", "Ba{c}rn Owls", "Barn{c}Owls", "Barn Owls{c}"] {
        expect add_team(boss, name, "bo").status() == refusal
      }

      for name in ["{c}", "{c} {c}"] { expect add_team(boss, name, "bo").status() == 400 }
    }

    // The last two need their invisible characters.
    for i, name in ["Barn Owl", "Bárn Owls", "⚾\u{fe0f}", "جغد\u{200c}ها"] {
      _ = sign_up("fan{i}")
      expect add_team(boss, name, "fan{i}").text_at("name") == name
    }
  })
}

test "I is one letter with or without its dot, and a blank music symbol is invisible" {
  with_server(() => {
    boss = commissioner()
    for i, (name, status) in [
      ("IŞIK", 201),
      ("Işık", 409),
      ("işik", 409),
      ("İŞİK", 409),
      ("Isik", 201),
      ("\u{1d159}", 400),
      ("Owls", 201),
      ("Owls\u{1d159}", 409),
    ] {
      _ = sign_up("fan{i}")
      expect add_team(boss, name, "fan{i}").status() == status
    }
  })
}

test "a coworker who signed up with an email address can be given a team" {
  with_server(() => {
    _ = sign_up("ann@example.com")
    expect add_team(commissioner(), "Owls", "ann@example.com").status() == 201
  })
}

test "two requests at once can't give a coworker two teams" {
  with_server(() => {
    (boss, _) = (commissioner(), sign_up("ann"))
    statuses =
      simulate(only: [], () => tasks.map_index(2, i => add_team(boss, "Team {i}", "ann").status()))
    expect statuses.sorted() == [201, 409]
  })
}

test "a new team has made-up players, whom any coworker can look at" {
  with_server(() => {
    (_, bo) = (sign_up("ann"), sign_up("bo"))
    created = add_team(commissioner(), "Owls", "ann")
    path = "/teams/{created.text_at("id")}"
    team = bo.get(path)
    expect team.int_at("roster.batters.size") == 13
    expect team.int_at("roster.pitchers.size") == 9

    kill()
    start([])
    expect bo.get(path).body == team.body
    expect bo.get("/teams").text_at("teams.0.manager") == "ann"
    expect bo.get("/teams/nobody").status() == 404
    expect anonymous().get(path).status() == 401
  })
}
