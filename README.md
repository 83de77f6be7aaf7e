# Regatta Protest Scorer

An HTTP service that scores sailing series. Race committees enter places or finish times,
competitors file and withdraw protests, and juries draft, preview and publish rulings. The standings
are worked out from the stored finishes, the boats' ratings and the published rulings, and no reply
to anyone outside the jury says that a draft exists.

## Running it

    stet build
    export OPERATOR=$(python3 -c 'import secrets; print(secrets.token_hex(16))')
    OPERATOR_TOKENS=me:$OPERATOR tmp/main &

`OPERATOR_TOKENS` has a `name:token` pair for each person who runs the server, with commas between
them. `HOST`, `PORT` and `DATA` default to 127.0.0.1, 8080 and the folder `data`.

Once it's listening, this takes a protest from start to finish:

    call() { curl -s -X "$2" "127.0.0.1:8080$3" -H "Authorization: Bearer $1" ${4:+--json "$4"}; echo; }
    field() { python3 -c "import json, sys; print(json.load(sys.stdin)['$1'])"; }

    S=/series/$(call $OPERATOR POST /series '{"name": "Spring"}' | field id)
    OLGA=$(call $OPERATOR POST $S/organizers '{"name": "Olga"}' | field token)
    call $OLGA PATCH $S '{"discards": [{"races": 4, "count": 1}], "protest_minutes": 60}'
    call $OLGA PUT $S/penalties/SCP '{"value": {"percent": 50}}'
    call $OLGA PUT $S/boats/GBR-1 '{"name": "Tern"}'
    call $OLGA PUT $S/boats/FRA-2 '{"name": "Mouette"}'
    RAY=$(call $OLGA POST $S/tokens '{"name": "Ray", "role": "committee"}' | field token)
    JO=$(call $OLGA POST $S/tokens '{"name": "Jo", "role": "jury"}' | field token)
    CY=$(call $OLGA POST $S/tokens '{"name": "Cy", "role": "competitor", "boat": "FRA-2"}' | field token)

    call $RAY PUT $S/races/1 '{"finishes": [{"boat": "GBR-1", "place": 1}, {"boat": "FRA-2", "place": 2}]}'
    call $CY POST $S/protests '{"race": 1, "against": "GBR-1", "description": "Port and starboard"}'
    REVISION=$(call $JO PUT $S/protests/1/draft '{"reasons": "GBR-1 broke rule 10",
      "decisions": [{"type": "penalty", "boat": "GBR-1", "code": "SCP"}]}' | field revision)
    call $JO GET $S/protests/1/preview    # FRA-2 would lead
    call $CY GET $S/standings             # GBR-1 still leads
    call $JO POST $S/protests/1/publish "{\"revision\": \"$REVISION\"}"
    call $CY GET $S/standings             # FRA-2 leads, with 2.0 to 2.5
    call $CY GET $S/history

And this scores a second race on handicap:

    call $OLGA PUT $S/boats/GBR-1/ratings/1 '{"factor": 1}'
    call $OLGA PUT $S/boats/FRA-2/ratings/1 '{"yardstick": 1100}'
    call $RAY PUT $S/races/2 '{"start": "2027-05-01T14:00:00Z", "finishes": [
      {"boat": "GBR-1", "time": "2027-05-01T15:00:00Z"}, {"boat": "FRA-2", "time": "2027-05-01T15:05:00Z"}]}'
    call $CY GET $S/races/2/results       # FRA-2 wins, with 3545 seconds to 3600

## Routes

A token is for one role in one series, and is shown once. Paths that begin with `…` are under
`/series/:series`, and "everyone" is everyone in that series.

| Route | Who | Body or reply |
|-|-|-|
| `POST /series`, `GET /series` | operator | `{name}` |
| `POST …/organizers` | operator | `{name}`, for an organizer's token |
| `PATCH …` | organizer | Any of `{name, discards, protest_minutes}` |
| `POST …/tokens`, `GET …/tokens`, `DELETE …/tokens/:id` | organizer | `{name, role, boat?}`. The role is `organizer`, `committee`, `jury` or `competitor` |
| `PUT …/boats/:sail`, `DELETE …/boats/:sail` | organizer | `{name}` |
| `PUT …/boats/:sail/ratings/:race` | organizer | `{"factor": 1.012}`, from 0.1 to 9.999, or `{"yardstick": 1100}`, from 100 to 9,999. Send it again to correct it |
| `PUT …/penalties/:code` | organizer | `{value}`, which is `{"points": 2}`, `{"percent": 20}` or `{"seconds": 120}` |
| `PUT …/races/:number` | committee | `{finishes}`, each a `{boat, place}` or a `{boat, status}`. Or `{start, finishes}`, each a `{boat, time, start?, laps?}` or a `{boat, status}`. The status is `dnc`, `dns`, `ocs`, `dnf` or `ret`. Send it all again to correct it |
| `POST …/races/:number/abandon` | committee | Refused while the race has a nondiscardable penalty |
| `POST …/races/:number/restore` | committee | No body. Gives back the race, or 409 `not_abandoned` |
| `POST …/protests` | competitor, jury | `{race, against?, description}`. Leave out `against` to ask for redress |
| `POST …/protests/:number/withdraw` | the boat that filed it, or any juror if the jury did | No body. Gives back the protest |
| `PUT`, `GET` and `DELETE …/protests/:number/draft` | jury | `{reasons, decisions, revision?}`. The `revision` is that of the draft that it replaces |
| `GET …/protests/:number/preview` | jury | The standings if that draft were published now |
| `POST …/protests/:number/publish` | jury | `{revision}`, from the draft or its preview |
| `POST …/protests/:number/reopen` | jury | `{reason}` |
| `GET …`, `…/boats`, `…/penalties`, `…/races`, `…/races/:number` | everyone | Each boat has its `ratings`, as `{race, rating}` |
| `GET …/races/:number/results` | everyone | `{race, results}`, in order of place. Refused for an abandoned race |
| `GET …/protests`, `…/protests/:number` | everyone | Each has its published rulings and a `status`: `open`, `decided`, `reopened`, or `withdrawn` with a `withdrawn_at` |
| `GET …/standings`, `…/history`, `…/history/:edition` | everyone | |
| `GET /healthz` | anyone | |

A decision is `{"type": "penalty", boat, code, nondiscardable?}`, `{"type": "disqualification",
boat, nondiscardable?}`, `{"type": "redress", boat}` or `{"type": "allowance", boat, seconds}`, and
applies to the protest's race. A ruling with no decisions dismisses the protest.

Saving a draft gets 409 `stale_revision` unless it gives the current `revision` of the draft that's
there, whoever wrote that, or gives none where there's no draft. Discarding one needs no revision.

Times are RFC 3339, in whole seconds, and a boat finishes from 1 second to 30 days after its start.
Laps are 1 to 99, for every boat with a time or for none. A time for a boat with no rating for that
race gets 409 `no_rating`.

A correction that leaves out a boat with a place or a time gets 409 `boat_left_out`. To take a result
away, list the boat with a status, such as `dnc`. A boat that has only a status may be left out.

A result is `{boat, name, status, place?, points}`. A boat with a time also has its `rating`, any
`laps`, and its `elapsed`, `adjustment` and `corrected` in seconds. Boats without a place come last,
and level ones are in order of sail number.

Series, tokens, protests and history are listed in pages: pass `limit`, and the reply's `next` as
`from`. An error is `{error, message}`. A write may be retried under an `Idempotency-Key` header.
The repeat gets the first reply, or 409 `already_done` if that had a token or was too large to keep.

## Scoring

- **Places.** A boat scores its place, and boats in a dead heat (1, 2, 2, 4) share the points. One
  that isn't listed, doesn't finish or is disqualified scores the number of entries plus one. Those
  behind a disqualified boat move up. Nobody moves for penalty points or redress.
- **A rating** applies from its race until the boat's next one. A yardstick stands for a factor of
  exactly 1000 divided by it.
- **Corrected time** places the boats in a timed race: the lowest is first, and equal ones are a
  dead heat. It's the elapsed time plus the boat's adjustment (together at least 1 second), times its
  factor, times the most laps on the sheet, divided by its own laps. That's rounded once, to the
  nearest second, with a half going up.
- **Time decisions** add up to a boat's adjustment, and so can move other boats. A penalty in seconds
  adds time, and an allowance takes it off. They do nothing to the points of a boat without a time,
  though a nondiscardable mark holds. Previewing or publishing one for a race that's entered by places
  gets 409 `not_timed`, and so does sending places for a race that has one in force.
- **Penalties** in points or percent add up, but never to more than the score for not finishing. A
  percentage is of that score.
- **Redress** is the average of the boat's races that don't have redress, with their penalties,
  whether or not they're discarded. Until there is such a race, the result stands as sailed. In the
  same race, penalty points are added to the average, and a disqualification stands.
- **A boat can't have both redress and a penalty in seconds** in one race, since seconds can't be
  added to an average. Previewing or publishing a ruling that gives it either gets 409
  `redress_and_time` if it would then have both, so give a penalty in points, or an allowance. The
  ruling that's being replaced doesn't count, nor do other drafts, and the draft can still be saved.
  If older data has a boat with both, it still scores its average.
- **Rounding** of averages and percentages is to the nearest tenth, with a half going up.
- **Discards.** Once `races` races are scored, a boat discards its `count` worst, and of equal ones
  the earliest. A race with a nondiscardable mark is passed over.
- **Ties** go to the better counted scores, from best to worst, and then to the latest race in
  which the boats differ, even if it's discarded.
- **An abandoned race** isn't scored or averaged until the committee restores it, with its stored
  sheet and its rulings. A sheet for it gets 409 `race_abandoned`, so give a resail a new number.
- **Protests** are due within `protest_minutes` (90 at first) of when the finishes are first
  entered, or the race is restored. The jury can file one at any time, which is how a late one is
  heard.
- **A withdrawal** is final: withdrawing that protest again, drafting or publishing a ruling for it,
  or reopening it gets 409 `withdrawn`. It's too late, with 409 `already_heard`, once the protest has
  a published ruling, or for the jury's own protest, a draft. A draft doesn't stop a boat, which
  mustn't learn of it. A boat or a juror who didn't file the protest gets 403 `not_filer`.
- **A reopened hearing** leaves its ruling in force until a new one is published, which replaces
  it. Both stay on the record.
- **History** gets a new edition, with its time and cause, whenever the standings change.

## What's proved, and what's tested

The proofs are for all inputs, and take the store and sign-in on trust. They don't rule out a panic
or a timeout. "The jury" is whoever holds a jury token, and an organizer can issue one to anyone.

**Drafts**

- Saving, replacing or discarding a draft changes no GET's reply or refusal. The only exceptions are
  the draft and its preview, when a juror of that series asks for them.
- Nor does it change whether anyone outside that jury may withdraw a protest, or how they're
  refused.
- A change to a draft saves nothing else, unless it publishes that draft. This is also checked on
  every write.
- The function that reads a draft needs a juror of its series. Only six routes call it: those that
  save, show, preview, discard and publish a draft, and the one that withdraws a protest.
- The function that saves a draft does so just if it's given the stored draft's revision, or none
  where there's no draft. Otherwise it changes no draft. That the route passes on the revision that
  was sent, and that each save gets a new one, are only tested.

The first two are proved of the functions that today's routes call for their answers, which are
listed in src/privacy.stet. That a route passes on the real caller, and adds no reply or refusal of
its own, is only tested. Reply times aren't covered at all, and on a quiet server they can hint that
a draft is being saved (see REVIEWS.md).

**Stored data,** for every route, including any that's added later

- No route lets the wrong role change a series' settings, tokens, boats, ratings, penalties,
  finishes or drafts, or reopen a hearing. A token is never edited, and only a competitor's is for a
  boat. An operator can only issue an organizer's.
- A protest is saved in its filer's name. A competitor's is saved only up to the race's deadline,
  which never moves unless the race has been abandoned.
- A boat that has a place or a time is still on the sheet after a correction.
- An abandoned race keeps its sheet, even as it's restored, and only the committee restores it. That
  sending the same sheet again doesn't restore it is only tested.
- Only the jury publishes a ruling, and only in an open hearing. The ruling says what its draft said,
  and isn't backdated. Only a hearing that's decided is reopened.
- A protest is withdrawn only by a token of the boat that filed it, or by a juror if the jury did.
  A withdrawal isn't backdated, changes no score, and adds no edition.
- A protest that has a ruling isn't withdrawn, and one that's withdrawn never gets a ruling.
- No protest, withdrawal, ruling or edition is ever changed or removed. No series or race is removed.
- A penalty is never changed to or from seconds.
- No new ruling gives a boat redress or a penalty in seconds if it would then have both in force in
  that race. That its preview is refused too, and that other rulings are accepted, are only tested.
- After any change to a series' settings, boats, ratings, penalties, races or rulings, the latest
  edition in its history equals its standings.

All but the last two are also checked on every write. They limit what can be saved, and by whom.
That a route saves just what was sent is only tested, and so is the refusal to publish a draft that
has changed since the `revision` that was sent.

**Scoring**

- The right records are read for a series: its boats, ratings and penalties, its races that aren't
  abandoned, in order, and each protest's latest ruling, which applies to that protest's race.
- Once a race is scored, the standings have exactly one row for each boat, with a score for each race.
- Each score has the points that are described above, for places, corrected times, dead heats,
  disqualifications, penalties, time decisions, redress and rounding. Before penalty points and
  redress, a better place always scores less.
- A scored race's results have exactly one row for each boat, with the corrected time and the place
  that are described above, and the same points as in the standings. Of two boats with times that
  aren't disqualified, the lower corrected time is ahead, and equal ones are level.
- Adding or correcting a rating changes no place in a race before the one that it applies from. That
  the route saves just that rating, and keeps the boat's later ones, is only tested.
- A score that's marked nondiscardable is never discarded. Of the others, a boat discards its worst,
  and as many as are allowed. At least one race counts, and the total is the sum of those that do.
- The ranks follow the totals and tie-breaks above, and the rows are in order of rank. A boat with a
  lower total is always ranked higher.

Reading the records and scoring them are proved separately. Handing the records and the discard
steps to the scorer, and sending its answer, are only tested.

**Only tested**

- That the reply to a write doesn't give away a draft. The tests run the server twice, with a draft
  or a change to one and without it. Everyone but the jury tries every route, and has to get the same
  bytes both times. That covers open, decided and reopened protests, time decisions and withdrawals,
  and drafts that are replaced, previewed, refused or discarded.
- That a draft stops the jury from withdrawing its own protest, and that a withdrawn protest is shown
  as such, gets no new draft, isn't reopened, and still counts for its quota and its boats.
- Previews, which of equally bad races is discarded, when a boat may be removed, reading an edition
  back, and that one is added only when the standings change. Most of these, and the standings that
  are sent, are compared with a plain model, over generated corrections, ratings, timed sheets,
  rulings, withdrawals, abandonments, restorations, late entries, removals and discard steps.
- Reading a time's text as seconds, the order of a race's results, and the `name`, `status`,
  `rating`, `laps`, `elapsed` and `adjustment` that they show.
- That a boat with a time always has a rating, that a race with a time decision stays timed, and
  that a boat's ratings outlast its renaming.
- That a boat scores worse than one that its time penalty puts it behind, if no ruling names that
  one, and that older data in which a boat has both redress and a time penalty scores as before.
- That a race with a nondiscardable penalty is always scored, and can't be abandoned.
- The `status` and the `verdict` that are shown beside a score's points, apart from its mark.
- That valid requests are accepted, and that a sheet with a repeated boat, an unknown one, a gap
  in its places, bad times or laps, or both places and times is refused.
- Setting the deadline, each quota, who may read anything other than a draft, simultaneous requests,
  and that what's acknowledged survives a crash or a failing disk.
- That others' protests, reopenings and corrections can't use up the jury's room to rule.
- A series of 500 boats, 100 races and 100,000 decisions, with 16 readers at once, on the built
  server with a gigabyte of memory. slow/largest_timed.stet does the same with every race timed and
  50,000 ratings, and is run by hand.
