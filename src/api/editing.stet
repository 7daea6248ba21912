// What the routes that change a harness have in common.
import error
import server/http { Response }
import ./views
import /src/harness { Harness }
import /src/state { Harnesses }

// Changes a harness, and replies with the result. Fails with 404 if there's no such harness.
pub fn edit_harness(
  edit harnesses: Harnesses,
  serial: Str,
  change: fn(edit Harness) fails error.Error,
) -> Response {
  var harness = error.found(harnesses.get(serial))
  change(edit harness)
  harnesses.put(serial, harness)
  http.json_of(200, views.of_harness(serial, harness))
}
