// What a towboat is doing, in a sentence.
import ../rules/tow { Tow }
import ../traffic/boat { Boat }
import ../traffic/river { places }

pub fn describe(boat: Boat, tow: Tow) -> Text {
  here = places[tow.site()].name
  barges = tow.raft.size.with_noun("barge", "barges")
  doing = match boat.phase {
    :turning => "turning at {here}"
    :anchored => "waiting to tie up at {here}"
    :working => "working at {here}, with {barges}"
    :waiting => "waiting to go on to {next_landmark(tow, tow.at + 1)}, with {barges}"
    :sailing => "pushing {barges} toward {next_landmark(tow, tow.at)}"
    :crossing(crossing) if crossing.turn_count() == 1 =>
      "taking {barges} through {here} in one piece"
    :crossing(crossing) =>
      "passing section {crossing.turn + 1} of {crossing.turn_count()} through {here}"
  }

  "{boat.name} is {doing}."
}

fn next_landmark(tow: Tow, from: Int) -> Text {
  site = tow.route[from..].first_where(site => not places[site].name.is_empty())
    else panic("every route ends at a dock")
  places[site].name
}
