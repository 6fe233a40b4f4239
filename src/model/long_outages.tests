// In all_routes.tests, outages last minutes. Here they're around the lengths at which a report is
// refused.
import server/scenarios
import /src/scenes { with_server }
import ./pass { Choice }
import ./world { Reporter, World }

table Length  | seconds: Int {
  minute      | 60
  nearly_72h  | 259_198
  exactly_72h | 259_200
  over_72h    | 259_201
  month       | 31 * 86_400
  ninety_days | 90 * 86_400
}

type Step =
  | whole(ended_ago: Choice, length: Length)
  | begin(began_ago: Length)
  | end(ended_ago: Choice?)

test "long outages match the model" (steps: [(Reporter, Step); 12]) with scenarios {
  set_time_limit(5m)
  with_server(() => {
    var world = World()
    world.next_second()
    world.enter(0, 0, 0, 0)
    for (by, step) in steps {
      world.next_second()
      match step {
        :whole(ended_ago, length) => world.report_outage(by, 0, ended_ago, length.seconds)
        :begin(began_ago) => world.begin_outage(by, 0, began_ago.seconds)
        :end(ended_ago) => if not world.ongoing.is_empty() {
          world.end_outage(by, world.ongoing.size - 1, ended_ago)
        }
      }

      world.expect_same_vouchers(world.sheets[0])
    }
  })
}
