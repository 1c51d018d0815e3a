// What README.md shows of the protocol.
import server/scenarios
import /src/refusal { Refusal }
import ./helpers { send, with_server }

with scenarios

const readme: Str = embed "../../README.md"

fn section(title: Str) -> Str {
  rest = readme.cut_text("\n## {title}\n").1 else panic("README.md has no such section")
  rest.cut_text("\n## ").0
}

test "each example in README.md runs as shown" {
  lines = section(each("Rolling one can", "Changing the radius")).lines()
  shown = lines.filter_map(line => line.strip_prefix("    "))
  expect not shown.is_empty()
  with_server(() => {
    for exchange in shown.chunks(2) {
      [request, reply] = exchange else panic("a request has no reply")
      expect send("a", request.trim_prefix("> ")) == reply
    }
  })
}

test "README.md says what each refusal means" {
  expect section("Refusals").contains("| `{each(Refusal.all).name}` |")
}
