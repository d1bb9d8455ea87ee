// The computer that tests save their sweaters on.
import system { FakeEnv }

pub const folder = "state/unraveled-sweater"

pub fn environment() -> FakeEnv {
  FakeEnv {
    vars: Map.of_pairs([("TERM", "xterm-256color"), ("XDG_STATE_HOME", "state"), ("HOME", "home")]),
    arguments: [],
  }
}

pub fn save_path(seed: u32) -> Text { "{folder}/seed-{seed}.json" }
