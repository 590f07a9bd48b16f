import ./baseball/swaps { Swap }
import ./state { Offer, OfferedPlayer, Party, Status }

type Person = ann | bo | cy | di
type SmallPage = Int where 1 <= it <= 4

fn party_of(manager: Person, team: Str) -> Party {
  players = [OfferedPlayer { name: "Abe Barlow", turnover: 0 }]
  Party { team, manager: manager.name, players }
}

test "page after page gives each trade that I may see, once, newest first" (
  history: List<(Person, Person, Status)>,
  me: Person,
  size: SmallPage,
) {
  var state = State {}, expected = List<Text>()
  for at, (from, to, stage) in history {
    if stage is :void { continue }  // That's never saved.
    id = at.zero_pad(8)
    offer = Offer {
      from: party_of(from, "owls"),
      to: party_of(to, "moles"),
      swaps: [Swap { give: 3, get: 7 }],
    }

    // Each is saved as an offer first, so the list has to follow its steps.
    state.trades.insert(id, Trade { offer })
    state.trades.put(id, Trade { offer, stage })
    if me == from or me == to or stage is :accepted | :vetoed | :done { expected.insert(0, id) }
  }

  var before: Text? = none
  loop {
    page = visible_trades(state, Viewer { id: me.name }, before, size)
    expect page.trades.map(((id, _)) => id) == expected.first_items(size)
    expect page.has_more == (expected.size > size)
    if not page.has_more { return }
    before = expected[size - 1]
    expected.remove_range(0, size)
  }
}
