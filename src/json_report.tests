import ./analysis { analyze }
import ./assembler { assemble }

fn report_on(source: Str) -> json.Doc {
  image = assemble(source, base: 100).image
  var output = List<u8>()
  write(analyze(image, [100]), bytes => output.extend(bytes))
  json.parse(output)
}

test "a resolved jump has its table, and an unresolved one its reason" {
  report = report_on("and r0, 1; ldb r0, [r0+table]; jmp r0; table: .byte a, a; a: jmp r1")
  expect report.at("map").items().map(region => region.json()) == [
    `{"start":100,"size":10,"class":"code"}`,
    `{"start":110,"size":2,"class":"data"}`,
    `{"start":112,"size":1,"class":"code"}`,
  ]

  function = report.at("functions").item(0)
  expect function.at("origin").text() == "entry" and function.at("may_return").bool()
  jump = function.at("blocks").item(0)
  expect jump.at("table").json() == `{"start":110,"stride":1,"entry_size":1,"cases":[112,112]}`
  expect jump.at("edges").json() == `[{"kind":"case","target":112}]`
  expect function.at("blocks").item(1).json()
    == `{"start":112,"instructions":[{"address":112,"size":1,"text":"jmp r1"}],`
      + `"edges":[],"unresolved":"unbounded"}`
}

test "conflicts and dead ends name their addresses" {
  report = report_on("a: mov r0, 2; ldb r1, [a]; jeq.s a+2")
  expect report.at("conflicts").item(0).json() == `{"kind":"overlap","instruction":100,"other":102}`
  expect report.at("conflicts").item(1).json()
    == `{"kind":"code_as_data","instruction":100,"other":103}`
  expect report.at("dead_ends").item(0).json() == `{"source":109,"target":111,"reason":"outside"}`
}
