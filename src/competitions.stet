// The routes that add competitions, list them, and show one with its judges' figures.
import error
import json { Json }
import server/http { Created, Reply, Request, Response, SignedIn, Staff }
import server/private_rows { read_as }
import server/verbs { Verbs }
import ./access { User }
import ./figures { Average, average_of, grades_by }
import ./paging { Listed, Wanted }
import ./panel { Panel }
import ./state { Competition, database, Name, organizer_role, State }

pub fn add_routes(edit router: http.Router<Text>) {
  router.write("POST /competitions", create)
  router.read("GET /competitions", list)

  // This goes through every program in the competition, in one read.
  router.with(http.Options { cpu: 5s }, group => {
    group.read("GET /competitions/:competition", show)
  })
}

pub data Assigned is Json { id: Text, name: Text }
pub data CompetitionView is Json { id: Text, name: Text, caller: Assigned, judges: List<Assigned> }

fn assigned(state: State, id: Str) -> Assigned {
  official = state.officials.get(id) else panic("an official is never removed")
  Assigned { id, name: official.name }
}

pub fn view(state: State, id: Str, competition: Competition) -> CompetitionView {
  CompetitionView {
    id,
    name: competition.name,
    caller: assigned(state, competition.caller),
    judges: competition.judges.map(judge => assigned(state, judge)),
  }
}

pub fn check_assignable(state: State, id: Str) {
  official = state.officials.get(id)
    else fail error.bad_request("There's no such official.", code: "unknown_official")
  if official.token_hash is none {
    fail error.conflict("That official's token has been revoked.", code: "revoked_official")
  }
}

data NewCompetition is Json { name: Name, caller: Text, judges: Panel }
  where not judges.has(caller), "can't have its technical caller on the panel"

fn create(organizer: Staff<Text>, request: Request, new: NewCompetition) -> Response {
  database.write(request, organizer, (state, tx) => {
    access.check_organizer(tx)
    check_assignable(state, new.caller)
    for judge in new.judges { check_assignable(state, judge) }

    id = tx.new_id()
    competition = Competition { name: new.name, caller: new.caller, judges: new.judges }
    state.competitions.insert(id, competition)
    Created(view(state, id, competition)).respond()
  })
}

fn list(user: SignedIn<Text>, request: Request, wanted: Wanted) -> Listed<CompetitionView> {
  database.read(request, state => {
    page = if access.is_organizer(User.reading(state, user)) {
      state.competitions.all().page(wanted.from, wanted.limit, (id, row) => view(state, id, row))
    } else {
      own = state.competitions.all_with_key(it => it.official, user.id)
      own.page(wanted.from, wanted.limit, (id, row) => view(state, id, row))
    }

    Listed { items: page.items, next: page.next }
  })
}

data JudgeView { id: Text, name: Text, grades_given: Int, average_grade: Average? }
JudgeView is Json { writes_null = true }

data Overview is Json { id: Text, name: Text, caller: Assigned, judges: List<JudgeView> }

fn show(user: SignedIn<Text>, request: Request, competition: Str) -> Overview {
  claim if succeeds { read_overview(_, user, competition) returned result }

  database.read(request, state => read_overview(state, user, competition))
}

// This is the whole reply to `GET /competitions/ID`.
fn read_overview(state: State, user: SignedIn<Text>, id: Str) -> Overview {
  claim if succeeds {
    state.competitions.row(id) is some(stored)
      and (user.role == organizer_role or stored.has_official(user.id))
      and result.judges.size == stored.judges.size
      and every seat, shown in result.judges {
        grades = grades_by(state, id, stored.judges[seat], read_as(user.id))
        shown.id == stored.judges[seat]
          and shown.grades_given == grades.size
          and shown.average_grade == average_of(grades)
      }
  }

  viewer = access.enter(state, User.reading(state, user), id)
  Overview {
    id,
    name: viewer.competition.name,
    caller: assigned(state, viewer.competition.caller),
    judges: viewer.competition.judges.map(judge => {
      grades = grades_by(state, id, judge, viewer.reader)
      JudgeView {
        id: judge,
        name: assigned(state, judge).name,
        grades_given: grades.size,
        average_grade: average_of(grades),
      }
    }),
  }
}
