# Regatta Protest Scorer

This is an HTTP service with which a sailing club scores a series of races. Boats earn points by
where they finish, and the lowest total wins. A club usually lets each boat *discard* its worst
results, which leaves them out of its total.

An organizer sets up the series and its boats, and the race committee enters each race's places or
finish times. Times are corrected by each boat's *rating*, or handicap, so that different kinds of
boat can race together. A competitor who thinks that a rule was broken files a protest, and the jury
answers it with a ruling. A ruling can penalize or disqualify a boat, and can mark that result
*nondiscardable*, so that it has to count. It can also grant *redress* to a boat that was harmed
unfairly, which replaces that result with the average of the boat's other races.

The jury first writes a ruling as a draft, which only the jury may see, and can preview its effect
before publishing it. The standings are worked out afresh from the finishes, the ratings and the
published rulings, and each version of them is kept as an *edition*.

## Running it

These commands build the server, start it, and wait until it's listening. The examples need `bash`,
`curl` and `python3`.

    stet build
    export OPERATOR=$(python3 -c 'import secrets; print(secrets.token_hex(16))')
    OPERATOR_TOKENS=me:$OPERATOR tmp/main &
    curl -s --retry 10 --retry-connrefused 127.0.0.1:8080/healthz; echo

`OPERATOR_TOKENS` has a `name:token` pair for each person who runs the server, with commas between
them. `HOST`, `PORT` and `DATA` default to 127.0.0.1, 8080 and the folder `data`.

In the same shell, this sets up a series, enters a race, and takes a protest from start to finish:

    call() { curl -s -X "$2" "127.0.0.1:8080$3" -H "Authorization: Bearer $1" ${4:+--json "$4"}; echo; }
    field() { python3 -c "import json, sys; print(json.load(sys.stdin)['$1'])"; }

    S=/series/$(call $OPERATOR POST /series '{"name": "Spring"}' | field id)
    OLGA=$(call $OPERATOR POST $S/organizers '{"name": "Olga"}' | field token)
    call $OLGA PATCH $S '{"discards": [{"races": 4, "count": 1}], "protest_minutes": 60}'
    call $OLGA PUT $S/penalties/SCP '{"value": {"percent": 50}}'
    call $OLGA PUT $S/boats/GBR-1 '{"name": "Tern"}'
    call $OLGA PUT $S/boats/FRA-2 '{"name": "Mouette"}'
    RAY=$(call $OLGA POST $S/tokens '{"name": "Ray", "role": "committee"}' | field token)
    JO=$(call $OLGA POST $S/tokens '{"name": "Jo", "role": "jury"}' | field token)
    CY=$(call $OLGA POST $S/tokens '{"name": "Cy", "role": "competitor", "boat": "FRA-2"}' | field token)

    call $RAY PUT $S/races/1 '{"finishes": [{"boat": "GBR-1", "place": 1}, {"boat": "FRA-2", "place": 2}]}'
    call $CY POST $S/protests '{"race": 1, "against": "GBR-1", "description": "Port and starboard"}'
    REVISION=$(call $JO PUT $S/protests/1/draft '{"reasons": "GBR-1 broke rule 10",
      "decisions": [{"type": "penalty", "boat": "GBR-1", "code": "SCP"}]}' | field revision)
    call $JO GET $S/protests/1/preview    # FRA-2 would lead
    call $CY GET $S/standings             # GBR-1 still leads
    call $JO POST $S/protests/1/publish "{\"revision\": \"$REVISION\"}"
    call $CY GET $S/standings             # FRA-2 leads, with 2.0 to 2.5
    call $CY GET $S/history

And this scores a second race on handicap:

    call $OLGA PUT $S/boats/GBR-1/ratings/1 '{"factor": 1}'
    call $OLGA PUT $S/boats/FRA-2/ratings/1 '{"yardstick": 1100}'
    call $RAY PUT $S/races/2 '{"start": "2027-05-01T14:00:00Z", "finishes": [
      {"boat": "GBR-1", "time": "2027-05-01T15:00:00Z"}, {"boat": "FRA-2", "time": "2027-05-01T15:05:00Z"}]}'
    call $CY GET $S/races/2/results       # FRA-2 wins, with 3545 seconds to 3600

Stop the server with `kill %1`.

## Limits

- On a quiet server, reply times can hint that something is being saved, such as a draft, though not
  what.
- The quotas allow more than a gigabyte of memory holds. About 46,000 protests of the greatest length
  in one series got another series' writes refused with 507. NOTES.md lists the quotas.
- Organizers have to be trusted, since they can issue a jury token to anyone, including themselves.
  So does an operator, who can appoint an organizer.

## Routes

A token is for one role in one series, and is shown once. Paths that begin with `…` are under
`/series/:series`, and "everyone" is everyone in that series.

| Route | Who | Body or reply |
|-|-|-|
| `POST /series`, `GET /series` | operator | `{name}` |
| `POST …/organizers` | operator | `{name}`, for an organizer's token |
| `PATCH …` | organizer | Any of `{name, discards, protest_minutes}` |
| `POST …/tokens`, `GET …/tokens`, `DELETE …/tokens/:id` | organizer | `{name, role, boat?}`. The role is `organizer`, `committee`, `jury` or `competitor` |
| `PUT …/boats/:sail`, `DELETE …/boats/:sail` | organizer | `{name}` |
| `PUT …/boats/:sail/ratings/:race` | organizer | `{"factor": 1.012}`, from 0.1 to 9.999, or `{"yardstick": 1100}`, from 100 to 9,999. Send it again to correct it |
| `PUT …/penalties/:code` | organizer | `{value}`, which is `{"points": 2}`, `{"percent": 20}` or `{"seconds": 120}` |
| `PUT …/races/:number` | committee | `{finishes}`, each a `{boat, place}` or a `{boat, status}`. Or `{start, finishes}`, each a `{boat, time, start?, laps?}` or a `{boat, status}`. The status is `dnc`, `dns`, `ocs`, `dnf` or `ret`. Send it all again to correct it |
| `POST …/races/:number/abandon` | committee | Refused while the race has a nondiscardable penalty |
| `POST …/races/:number/restore` | committee | No body. Gives back the race, or 409 `not_abandoned` |
| `POST …/protests` | competitor, jury | `{race, against?, description}`. Leave out `against` to ask for redress |
| `POST …/protests/:number/withdraw` | the boat that filed it, or any juror if the jury did | No body. Gives back the protest |
| `PUT`, `GET` and `DELETE …/protests/:number/draft` | jury | `{reasons, decisions, revision?}`. The `revision` is that of the draft that it replaces |
| `GET …/protests/:number/preview` | jury | The standings if that draft were published now. Publishing it may still be refused |
| `POST …/protests/:number/publish` | jury | `{revision}`, from the draft or its preview |
| `POST …/protests/:number/reopen` | jury | `{reason}` |
| `GET …`, `…/boats`, `…/penalties`, `…/races`, `…/races/:number` | everyone | Each boat has its `ratings`, as `{race, rating}` |
| `GET …/races/:number/results` | everyone | `{race, results}`, in order of place. Refused for an abandoned race |
| `GET …/protests`, `…/protests/:number` | everyone | Each has its published rulings and a `status`: `open`, `decided`, `reopened`, or `withdrawn` with a `withdrawn_at` |
| `GET …/standings`, `…/history`, `…/history/:edition` | everyone | |
| `GET /healthz` | anyone | |

A decision is `{"type": "penalty", boat, code, nondiscardable?}`, `{"type": "disqualification",
boat, nondiscardable?}`, `{"type": "redress", boat}` or `{"type": "allowance", boat, seconds}`, and
applies to the protest's race. A ruling with no decisions dismisses the protest.

Saving a draft gets 409 `stale_revision` unless it gives the current `revision` of the draft that's
there, whoever wrote that, or gives none where there's no draft. Discarding one needs no revision.

Times are RFC 3339, in whole seconds, and a boat finishes from 1 second to 30 days after its start.
Laps are 1 to 99, for every boat with a time or for none. A time for a boat with no rating for that
race gets 409 `no_rating`.

A correction that leaves out a boat with a place or a time gets 409 `boat_left_out`. To take a result
away, list the boat with a status, such as `dnc`. A boat that has only a status may be left out.

A result is `{boat, name, status, place?, points}`. A boat with a time also has its `rating`, any
`laps`, and its `elapsed`, `adjustment` and `corrected` in seconds. Boats without a place come last,
and level ones are in order of sail number.

Series, tokens, protests and history are listed in pages: pass `limit`, and the reply's `next` as
`from`. An error is `{error, message}`. A write may be retried under an `Idempotency-Key` header.
The repeat gets the first reply, or 409 `already_done` if that had a token or was too large to keep.

## Scoring

- **Places.** A boat scores its place, and boats in a dead heat (1, 2, 2, 4) share the points. One
  that isn't listed, doesn't finish or is disqualified scores the number of entries plus one. Those
  behind a disqualified boat move up. Nobody moves for penalty points or redress.
- **A rating** applies from its race until the boat's next one. A yardstick stands for a factor of
  exactly 1000 divided by it.
- **Corrected time** places the boats in a timed race: the lowest is first, and equal ones are a
  dead heat. It's the elapsed time plus the boat's adjustment (together at least 1 second), times its
  factor, times the most laps on the sheet, divided by its own laps. That's rounded once, to the
  nearest second, with a half going up.
- **Time decisions** add up to a boat's adjustment, and so can move other boats. A penalty in seconds
  adds time, and an allowance takes it off. They do nothing to the points of a boat without a time,
  though a nondiscardable mark holds. Previewing or publishing one for a race that's entered by places
  gets 409 `not_timed`, and so does sending places for a race that has one in force.
- **Penalties** in points or percent add up, but never to more than the score for not finishing. A
  percentage is of that score.
- **Redress** is the average of the boat's races that don't have redress, with their penalties,
  whether or not they're discarded. Until there is such a race, the result stands as sailed. In the
  same race, penalty points are added to the average, and a disqualification stands.
- **A boat can't have both redress and a penalty in seconds** in one race, since seconds can't be
  added to an average. Previewing or publishing a ruling that gives it either gets 409
  `redress_and_time` if it would then have both, so give a penalty in points, or an allowance. The
  ruling that's being replaced doesn't count, nor do other drafts, and the draft can still be saved.
  If older data has a boat with both, it still scores its average.
- **Rounding** of averages and percentages is to the nearest tenth, with a half going up.
- **Discards.** Once `races` races are scored, a boat discards its `count` worst, and of equal ones
  the earliest. A race with a nondiscardable mark is passed over.
- **Ties** go to the better counted scores, from best to worst, and then to the latest race in
  which the boats differ, even if it's discarded.
- **An abandoned race** isn't scored or averaged until the committee restores it, with its stored
  sheet and its rulings. A sheet for it gets 409 `race_abandoned`, so give a resail a new number.
- **Protests** are due within `protest_minutes` (90 at first) of when the finishes are first
  entered, or the race is restored. The jury can file one at any time, which is how a late one is
  heard.
- **A withdrawal** is final: withdrawing that protest again, drafting or publishing a ruling for it,
  or reopening it gets 409 `withdrawn`. It's too late, with 409 `already_heard`, once the protest has
  a published ruling, or for the jury's own protest, a draft. A draft doesn't stop a boat, which
  mustn't learn of it. A boat or a juror who didn't file the protest gets 403 `not_filer`.
- **A reopened hearing** leaves its ruling in force until a new one is published, which replaces
  it. Both stay on the record.
- **History** gets a new edition, with its time and cause, whenever the standings change.

## What's proved, and what's tested

`stet prove --thorough` runs the proofs, and `stet test --thorough --scripts` runs the tests. The
proofs hold for all inputs. They take the store and sign-in on trust, and don't rule out a panic or
a timeout.

**Scoring.** It's proved that a series' boats, ratings, penalties, races and latest rulings are read
correctly. It's proved separately that the scorer gives each boat one row, with the corrected times,
places, points, discards, total and rank that are described above. A nondiscardable score is never
discarded, and a rating changes no place in an earlier race.

Handing those records and the discard steps to the scorer, and sending its answer, are only tested.
So are previews, reading a time's text, which of equally bad races is discarded, the order of a
race's results, and the other fields in a reply. Much of that is compared with a separate, plain
scorer over generated series.

**Drafts.** It's proved that a change to a draft saves nothing else unless it publishes it, and that
it changes no GET's reply, except a draft or a preview for that series' jury. Nor does it change
whether anyone outside that jury may withdraw a protest. The function that saves a draft is proved to
need the revision of the one that it replaces.

The proofs about replies are of the functions that today's routes call, which src/privacy.stet lists.
That the routes pass on the real caller and revision, and add nothing of their own, is only tested.
So is that the reply to a write gives no draft away: the tests run the server with and without a
draft, and everyone but the jury has to get the same bytes.

**Stored data.** These are proved for every route, including any that's added later, and
src/state_rules.stet has them in full:

- Only the right role changes a series' settings, tokens, boats, ratings, penalties, races, drafts
  or rulings. A protest is filed in its filer's name, by a competitor only up to the deadline, and
  only its filer withdraws it.
- A correction still lists each boat that had a place or a time. A race keeps its deadline unless it
  has been abandoned, and an abandoned race keeps its sheet.
- A ruling says what its draft said, and is published in an open hearing. A withdrawn protest never
  has one, and a withdrawal changes no score.
- No new ruling gives a boat redress or a penalty in seconds if it would then have both in that race,
  and no penalty is changed to or from seconds.
- No protest, withdrawal, ruling or edition is changed or removed. After any change to what a series
  is scored from, its latest edition equals its standings.

Those limit what can be saved, and by whom. That valid requests are accepted and saved as they were
sent, and which refusal the others get, are only tested.

**Everything else is only tested.** That includes who may read anything but a draft, the quotas,
simultaneous requests, and that what's acknowledged survives a crash or a failing disk. It also
includes that a race with a nondiscardable penalty is always scored, that a sheet doesn't restore an
abandoned race, and that older data scores as before. One test runs 500 boats, 100 races and 100,000
decisions through the built server, with a gigabyte of memory. slow/largest_timed.stet does the same
with every race timed, and is run by hand.
