# Sandlot Managers' League

This is an HTTP service for an office baseball league of made-up players. A commissioner hands out
teams and begins a season. Each manager leaves a lineup and standing instructions. Every night the
service plays the games one batter at a time, and in the morning there are play-by-play accounts,
player totals and standings to read. Managers can trade players, with the commissioner's blessing.
NOTES.md has the finer rules, such as which names match and how ties are broken.

## Playing a first game

Build the service and start it:

    stet build
    COMMISSIONER_NAME=kenesaw COMMISSIONER_PASSWORD='a long password' tmp/main

It listens on `HOST` and `PORT` (127.0.0.1:8080), and keeps its data in the folder `DATA` (data).

In another shell, this sets up a league of two teams, leaves a plan for Ann's Owls, and plays the
first night without waiting for dark. It ends by printing the play-by-play and the standings.

```sh
api() { curl -sS -H "Authorization: Bearer $1" -X "$2" "127.0.0.1:8080$3" ${4:+--json} ${4:+"$4"}; }
field() { sed "s/.*\"$1\":\"\([^\"]*\)\".*/\1/"; }
token() { curl -sS "127.0.0.1:8080$1" -d "name=$2&password=a long password" | field token; }

boss=$(token /login kenesaw) ann=$(token /join ann) bo=$(token /join bo)
owls=$(api $boss POST /teams '{"name": "Owls", "manager": "ann"}' | field id)
api $boss POST /teams '{"name": "Moles", "manager": "bo"}'
api $boss POST /seasons '{"rounds": 10, "hour": 2, "time_zone": "America/Chicago"}'

api $ann PUT /teams/$owls/lineup '{"batting_order": [2,1,3,4,5,6,7,10,9], "rotation": [14,15,16,17]}'
api $ann PUT /teams/$owls/instructions '{"instructions": [
  {"action": "replace_pitcher", "bring_in": 21, "when": {"fatigue": {"min": 60}, "lead": {"min": 1, "max": 2}}},
  {"action": "replace_pitcher", "bring_in": 18, "when": {"fatigue": {"min": 80}}},
  {"action": "pinch_hit", "bring_in": 11, "when": {"inning": {"min": 7}, "replacing": 9}}]}'

api $boss POST /seasons/1/nights/1/play
api $bo GET /seasons/1/nights/1/games/1/play-by-play
api $bo GET /seasons/1/standings
```

## Managing a team

Batters wear 1 to 13, and are rated from 1 to 9 for contact, power, eye and speed. Pitchers wear 14
to 22, and are rated for stuff, control and stamina. A batter does better against a pitcher of the
other hand. Every team starts with the same total talent, and with a standard plan that can run by
itself. Your plan is your lineup and your instructions, and nobody else can read it. A game shows
everyone the lineup that played, and the number of each instruction that was used.

**Your lineup** is a `batting_order` of nine different batters, and a `rotation` of one or more
different pitchers. The best-rested pitcher in the rotation starts, and the one listed first if
there's a tie.

**Fatigue** runs from 0 to 100. A pitcher gains 5 ÷ stamina a pitch, rounded up for each batter,
fades once past 40, and recovers 20 a night. A batter gains 2 for each trip to the plate, loses a
point of each rating for every 20, and recovers a quarter each night, so a regular starts a game at
about 20.

**Your instructions** are a list of up to 100, and nobody is replaced without one. Before each
batter, the fielding team and then the batting team each use just the first of theirs that applies
and is legal. Its `action` is `replace_pitcher`, `pinch_hit` or `pinch_run`. It's legal if the
player in `bring_in` hasn't been in the game yet, and a pitcher who would leave has faced a batter.
It applies if all that's in `when` holds:

| Condition | Value | About |
|-|-|-|
| `inning`, `outs`, `runners` | `min`, `max` or both, inclusive | The game. `runners` is how many are on base |
| `lead` | the same | Your runs less theirs |
| `fatigue` | the same | The player who would leave |
| `replacing` | a shirt number | The player who would leave |
| `facing` | `left` or `right` | The other team's batter or pitcher |

A pinch runner replaces the runner nearest to home who fits.

**Each player has a `role`** when you read your own team. A batter's is `lineup`, with a `slot` from
1 to 9, or `bench`. A pitcher's is `rotation` or `bullpen`, and the one who would start right now,
by the fatigue shown, has `"starts_next": true`. Instructions make no difference to a role. Roles
spell out your lineup, so everyone else, even the commissioner, gets the roster without these three
fields.

## Trading

An offer such as `{"to": "TEAM_ID", "swaps": [{"give": 3, "get": 7}]}` has one to five swaps, by
shirt number. Each is a batter for a batter or a pitcher for a pitcher, with no player twice. While
a season is under way, both teams must be in it. A trade can't be offered or approved if it would
leave two teammates with the same full name.

| Step | Who | From | To |
|-|-|-|-|
| `withdraw` | offering manager | `offered` | `withdrawn` |
| `decline` | other manager | `offered` | `declined` |
| `accept` | other manager | `offered` | `accepted` |
| `veto` | commissioner | `accepted` | `vetoed` |
| `approve` | commissioner, even for their own team | `accepted` | `done` |

A step gets 404 if you can't see the trade, then 403 if it isn't yours, then 409 for the wrong
status. An offered or accepted trade becomes `void` for good once one of its players moves in
another trade, or either team changes hands. Everyone sees a trade once it has been accepted.
Otherwise only the two people who managed its teams when it was offered ever do.

`GET /trades` lists the newest 1,000 trades that you may see, newest first. It has `"more": true` if
you may see older ones, and otherwise no such field. For the next page, add `?before=ID` with the id
of the last one listed. That gets 404 wherever `GET /trades/ID` would.

On approval, each player takes the number of the one swapped for them, and so their place in the
plan, and keeps their name, hand, ratings and fatigue. Played games and finished seasons read as
before. In the season under way, an arriving player's totals start at zero, and a departing player's
stay with the old team, marked `"traded": true`.

## Being the commissioner

You hand out up to 64 teams, one to a coworker, and may manage one yourself. A team's name has 1 to
40 characters, and can't be invisible (400) or match another's (409). A team that changes hands goes
back to the standard plan. One season is under way at a time, and it has up to 366 nights.

## Routes

Bodies are JSON. An error has a code in `error` and a sentence in `message`. Seasons, nights and a
night's games each count from 1.

| Route | Who | What |
|-|-|-|
| `POST /join`, `POST /login` | anyone | Takes `name` and `password`, and returns a bearer `token` |
| `POST /logout` | signed in | Ends the session |
| `GET /teams`, `GET /teams/:id` | signed in | The teams, or one with its players' ratings and fatigue. Its manager also gets their roles |
| `POST /teams` | commissioner | Adds a team, from `name` and `manager` |
| `PUT /teams/:id/manager` | commissioner | Hands it to another `manager` |
| `GET /teams/:id/plan` | its manager | The lineup and instructions |
| `PUT /teams/:id/lineup` | its manager | Sets `batting_order` and `rotation` |
| `PUT /teams/:id/instructions` | its manager | Replaces the list of `instructions` |
| `GET /seasons`, `GET /seasons/:s` | signed in | The nights played, and when the next is |
| `POST /seasons` | commissioner | Begins one in which each pair meets `rounds` times, nightly at `hour` (2) in `time_zone` (UTC) |
| `POST /seasons/:s/nights/:n/play` | commissioner | Plays the next night early |
| `POST /seasons/:s/end` | commissioner | Calls off the nights that are left |
| `GET /seasons/:s/nights/:n` | signed in | A night's games, with their scores once they're played |
| `GET /seasons/:s/nights/:n/games/:g` | signed in | Every play and substitution. Add `/play-by-play` to read it as text |
| `GET /seasons/:s/totals` | signed in | Player totals, for every team or for `?team=ID` |
| `GET /seasons/:s/standings` | signed in | The standings |
| `POST /trades` | a manager | Offers `swaps` to the team whose id is `to` |
| `GET /trades`, `GET /trades/:id` | signed in | The trades that you may see, a page at a time, or one of them |
| `POST /trades/:id/:step` | see Trading | Answers a trade |
| `GET /healthz` | anyone | 200, or 503 while the next night is more than five minutes overdue |

## Looking after it

Have a monitor ask for `/healthz`. It gives 503 while the next night is more than five minutes
overdue, for whatever reason, such as a full disk, and the log says why. Other routes still answer.
Once the cause is gone the service plays the nights that it missed, and `/healthz` gives 200 again.

Data that an earlier version saved opens as it is. Going back to a version from before there were
trades takes a backup.

### Replacing the commissioner

Stop the service, and start it with a name that nobody has signed up with, and a new password:

    COMMISSIONER_NAME=ford COMMISSIONER_PASSWORD='another long password' tmp/main

That account is added, and becomes the only commissioner. The old one becomes an ordinary coworker,
even in sessions that are already open, and trades stay as they were. It keeps its password and any
team, so if the password has leaked, hand that team to a new account.

- **A new password under the same name does nothing.** The old password still works.
- Starting with a present commissioner's name makes them the only one, if there were several.
- With no name, or an ordinary coworker's, nothing changes. That includes a former commissioner's.
- If the account can't be added, as when the password has under 8 characters, the service logs a
  warning and starts with the old commissioner. So log in as the new one, and check that the reply
  has `"role": 1`.

### Backing up

**The service can't always tell that its data is damaged.** After a clean stop, it refuses a journal
that has been cut short, and exits with 4. After a kill or a power cut, such a journal looks as if
its last write was cut off, so the league opens without whatever is missing. Missing nights are then
played again, with other results. Only a backup can bring them back, so make one often.

1. Stop the service with Ctrl-C or SIGTERM, and wait for it to exit. A copy of a running service's
   folder may not be whole.
2. Run this in the folder that you start it from. If you set `DATA`, write that folder in place of
   `data`, here and below.

```sh
(
  umask 077 && mkdir -p backups &&
  tar -czf backups/unfinished -C data . &&
  mv backups/unfinished "backups/league-$(date -u +%Y%m%d-%H%M%S).tar.gz"
)
```

3. Start the service as usual. It plays any night that fell due meanwhile.
4. Copy the new file to another machine, and keep the older ones, since damage can go unnoticed.
   Keep them private, because they have every manager's plan and the hashes of the passwords.

The service doesn't know of these backups, so its log still says that it has none.

### Restoring

1. Stop the service, and put the backup in `backups`.
2. Run this, which restores the newest one. For another, change its first line. It keeps any data
   that it replaces in a folder beside it, and replaces nothing if the backup can't be unpacked.

```sh
backup=$(ls backups/league-*.tar.gz | tail -n 1)
restored=$(mktemp -d data.restored.XXXXXX) &&
  tar -xzf "$backup" -C "$restored" &&
  { [ ! -e data ] || mv data "$(mktemp -d data.replaced.XXXXXX)"; } &&
  mv "$restored" data
```

3. Start the service as usual, and check `nights_played` in `GET /seasons`.

The league is then as it was at the backup, and all that came after is lost. Nights that have fallen
due since are played at once, with other results than they had. Sessions are as they were too, and
so is the commissioner. If you've replaced one since, start with the new one's name and password.

### When memory fills

Every season stays in memory and none can be removed, at about 160 MB for the longest season of the
largest league. The limit is `STET_MEMORY`, or else the container's or the machine's memory. Once
three quarters of it is in use, whatever adds data gets 507 and the nights stop, though the league
can still be read. With 512 MB, the largest league stops in its fourth such season.

Nothing is lost. Stop the service, and start it with a higher limit, on a larger machine if need be.
Allow twice what the league will hold. It then plays the nights that it missed.

    STET_MEMORY=2G tmp/main

If there's no more memory to be had, back the league up, and begin a new one in another `DATA`
folder.

## What's proved

`stet prove` shows that these always hold, for any plans, dice, route or job. A ✓ means that the
rule is also checked as each change is saved.

**Games**
- The teams take turns to bat, visitors first, into the ninth inning at least. Each play's odds come
  from its batter and pitcher, as tired as they are by then.
- Before each batter, each team uses its first instruction that applies and is legal, if there is
  one. Nobody is replaced otherwise.
- A saved scorebook names only players who are in the game, and a replaced player never returns.
- Every batter, or their pinch runner, is put out, scores or is left on base, and each half inning's
  counts are those of its plays.
- Nobody bats after three outs or while on base, and no run scores on the third out. A half has
  exactly three outs, unless the home team wins in it. No game ends in a tie.

**Seasons**
- A game's score is the runs in its scorebook, and neither ever changes. (✓)
- A season goes forward one night at a time, and the games with scores are exactly those of the
  nights played. A game is dropped only if its night is called off. (✓)
- Only one season is under way, and no team has two games on one night.
- A night adds each player's work to their fatigue (up to 100), and takes off exactly one rest. A
  new season rests its teams fully, and nothing else but a trade changes a roster.
- Totals start empty and, trades aside, gain just what each scorebook credits to each player. Taken
  together, a team's pitchers are charged with the runs that it allowed.
- The wins, losses and runs for the standings are those of the saved scores.

**Teams and plans**
- Only the commissioner hands out teams, and a new name, in the form that's compared, is neither
  empty nor another team's. (✓)
- Nobody else changes your plan while the team is yours, and a new manager starts with the standard
  one. (✓)
- A plan is opened only for its manager, or to play a game. What anyone else gets by asking for a
  plan or a roster, even a refusal, doesn't depend on it.
- The roster that's looked up for you has your saved players, with your lineup's roles and slots and
  the right pitcher marked to start. A scorebook's starters are those that you would have been shown
  just before that night.

**Trades**
- A trade is offered by its team's manager, keeps its terms, and takes only the steps in the table,
  each by the person listed, and none once it's void. (✓)
- An offer names the players who wear its numbers. It becomes void, for good, just if one of them is
  traded or either team changes hands while it's open.
- Approval swaps just its players, alike in all but number, and changes no other roster, plan, game
  or past season's figures. An arriving player starts at zero, and a departing one who has played
  keeps their totals.
- Each roster is kept, unchanged, as it was before the trades between one night and the next.
- Looking up or listing trades gives one that was never accepted only to its two managers. A page
  has at most 1,000, and is refused just if `before` isn't a trade that you may see.

The proofs take the store's word for what it saves and finds, and sign-in's for who is calling. They
assume that whatever an earlier version saved keeps these rules, and nothing reads it back to check.
They don't show that a game ends, or that nothing panics. A panic saves nothing, and that night is
tried again.

## What's only tested

`stet test --scripts` tries these on examples, generated inputs and simulated faults.

**Requests and replies**
- The lineup, instructions or offer that's saved is the one that you sent, and a trade takes the
  step that you asked for, so `decline` never accepts.
- Each route passes on its real caller, and gets its trades by the proved lookups.
- Only the commissioner begins or ends a season, or plays a night early.
- The right names, instructions, offers and steps are refused, and the right names match.
- The pages of trades are whole and in order, with `more` just when there are more.
- The play-by-play's wording, the averages, the roles' JSON, and the places and games behind in the
  standings follow from the saved data.
- A past game or season finds the right copy of a roster, and so names the right players.
- A plan can't be detected before its game, and the game shows nothing of what its unused
  instructions said.

**Games**
- The odds are like baseball's, runners advance as they should, and each pair of teams meets.
- Batters come up in the order listed, and a game stops as soon as it's decided.
- Each run is charged to the right pitcher.
- A roster has each shirt once, in order, which the proofs about trades and roles rely on.
- An umpire, written apart from the game, finds no fault in any line of generated games.

**Upkeep**
- A night is played on time and once, and a trade wholly or not at all, through crashes and races.
- `/healthz` fails just while a night is overdue.
- A restart leaves just the right commissioner, even if it's cut short.
- The commands on this page play a first game, back up a league and restore it.
- Leagues that earlier versions saved still open, and a season from before there were trades reads
  the same, byte for byte, after one.
