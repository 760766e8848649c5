// Words the answers to the kiln master's questions. Each is a list of lines.
import ./protocol { Query }
import ./state { State }

pub fn answer(state: State, query: Query) -> List<Text> {
  match query {
    :help => protocol.usage()
    :curve(name) => state.curve(name).points.map(point => "{point.temperature}={point.rate}")
  }
}
