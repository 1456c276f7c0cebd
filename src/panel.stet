// Who officiates at a competition.
import ./scoring { max_panel, min_panel }

pub fn is_panel(judges: [Text]) -> Bool {
  min_panel <= judges.size <= max_panel and every i in 0..judges.size {
    every j in 0..i { judges[i] != judges[j] }
  }
}

// The judges' ids.
pub type Panel = List<Text> where is_panel(it), "must list 3 to 15 different judges"

pub spec fn substituted(judges: [Text], absent: Str, substitute: Str) -> [Text] {
  judges.map(judge => if judge == absent { Text(substitute) } else { judge })
}
