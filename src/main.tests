// Runs the real main on a simulated network, disk and clock, for the tests in scenes/.
import tasks
import server/scenarios
import server/slots
import ./lanes { Lane }
import ./scenes/client { token }

const server_settings: [Str] = ["--listen", "127.0.0.1:8090", "TOKENS=clerk:{token}"]

pub fn with_server(scenario: fn()) { scenarios.run(main, settings: server_settings, scenario) }

// As `with_server`, but the clerk has this token.
pub fn with_token(secret: Str, scenario: fn()) {
  scenarios.run(main, settings: ["--listen", "127.0.0.1:8090", "TOKENS=clerk:{secret}"], scenario)
}

// Work takes no time in a scene, so this stands in for slow lookups. They take every turn in the
// lane, for a while after the server starts.
pub fn with_full_lane(lane: Lane, hold: Duration = 30s, scenario: fn()) {
  scenarios.run(() => serve_beside_slow_lookups(lane, hold), settings: server_settings, scenario)
}

// It can't call `main`, which would get lanes of its own.
fn serve_beside_slow_lookups(lane: Lane, hold: Duration) -> u8 {
  tasks.cancel_when(
    () => run(cli.read<Options>("districts"), config.tokens_from_env("TOKENS")),
    () => {
      _ = tasks.map_index(lanes.width(), _ => {
        slots.run_when_free(lane.name, () => lanes.width(), forever, () => tasks.sleep(hold))
      })

      _ = tasks.sleep(forever)
    },
  ) catch _ {
    return 1
  }

  0
}
