import system { FakeDisk }
import ./samples
import ./search

fn disk_with_job() -> FakeDisk {
  var disk = FakeDisk.new()
  for (name, contents) in samples.job_files() { disk.files[name] = contents }
  disk
}

with Fs, Disk, FileInfo, FileControl = disk_with_job()

test "a job is read with its scans and its rules" {
  Fs.files["job/job.json"] = copy samples.job_json.replace("1.00", "0.6").bytes
  (job, survey) = load("job")
  expect job.names == ["sun", "sky", "hill"]
  expect job.print.paper == samples.paper
  expect search.best_orders(job.print, job.rules, survey, 1)[0].error
    == 2 * (100 * 100 + 58 * 58 + 88 * 88)  // The paper shows through the hill's two pixels.
  expect job.print.inks[2] == Ink { color: samples.hill, opacity: 153 }
  expect job.print.row(2, 0).cell(0)[..8] == [0, 0, 0, 0, 0, 255, 255, 0]
  expect job.rules == Rules(3, [[1, 2]])
}

// Returns the reason that the job is refused, once `from` has been changed to `to` in job.json.
fn refusal(from: Str, to: Str) -> Text {
  io.save("job/job.json", samples.job_json.replace(from, to))
  _ = load("job") catch Invalid(e) { return e.message }
  "accepted"
}

test "a mistake in job.json is named" {
  expect refusal("#faf0dc", each("#faf0d", "faf0dc", "#faf0dg", "#+af0dc"))
    == `job.json: "paper": must be a color such as #1f3a5c`
  expect refusal("1.00", each("80", "-0.1"))
    == `job.json: "stencils[2].opacity": must be from 0 to 1`
  expect refusal("240", "0") == `job.json: "stencils[1]": blank and solid must differ`
  expect refusal(`"sun"`, each(`"../sun"`, `" "`, `"a\nb"`))
    == `job.json: "stencils[0].name": can't be blank, or have a slash or a control character`
  expect refusal(`"paper"`, `"slip": 0, "paper"`) == `job.json: "slip": must be 1 to 2147483647`
  expect refusal(`"sun"`, `"sky"`) == "job.json: two stencils are named sky"
  expect refusal(samples.job_json, `{"paper": "#ffffff", "drawing": "drawing.png", "stencils": []}`)
    == "job.json: there are no stencils"
}

test "a name of more than 200 bytes is refused before any picture is read" {
  io.remove("job/drawing.png")
  expect refusal(`"sun"`, json.quote(each("s".repeat(201), "海".repeat(67), "s".repeat(246))))
    == `job.json: "stencils[0].name": can't be longer than 200 bytes of UTF-8`
  expect refusal(
    `"sun"`,
    json.quote(each("s".repeat(200), "海".repeat(66) + "ab")),
  ) fails io.Error { reason: :missing, .. }
}

// The same, once job.json has been given more fields.
fn refusal_with(fields: Str) -> Text { refusal(`"paper"`, fields + `, "paper"`) }

test "a margin has up to four sides, in whole pixels" {
  expect refusal_with(`"margin": {"top": -1}`) == `job.json: "margin.top": must be 0 or more`
  expect refusal_with(`"margin": {"right": 4, "left": 2.5}`)
    == `job.json: "margin.left": must be a whole number`
  expect refusal_with(each(`"margin": 28`, `"margin": [0, 0, 0, 0]`))
    == `job.json: "margin": must be an object`
  expect refusal_with(`"margin": null`) == `job.json: "margin": is null`
  expect refusal_with(`"margin": {"top": 3, "sides": 3}`)
    == `job.json: "margin": line 2: the name at column 24 isn't allowed here`
  expect refusal_with(each(`"margin": {}`, `"margin": {"top": 0, "left": 2}`)) == "accepted"
}

test "a margin has to leave a pixel" {
  expect refusal_with(`"margin": {"left": 4, "right": 3}`) == "accepted"
  margin = each(
    `{"left": 4, "right": 4}`,
    `{"bottom": 1}`,
    `{"left": 9223372036854775807, "right": 9223372036854775807}`,
  )

  expect refusal_with(`"margin": ` + margin)
    == "job.json: the margin leaves none of the 8 x 1 pixels"
}

test "a contrast is a whole number from 1 to 255" {
  expect refusal_with(`"contrast": ` + each("1", "255")) == "accepted"
  expect refusal_with(`"contrast": ` + each("0", "256", "-1"))
    == `job.json: "contrast": must be 1 to 255`
  expect refusal_with(`"contrast": ` + each("40.5", `"40"`))
    == `job.json: "contrast": must be a whole number`
  expect refusal_with(`"contrast": null`) == `job.json: "contrast": is null`
}

test "a sequence that can't be followed is refused, and never ignored" {
  expect refusal(`"hill"]`, `"sea"]`) == "job.json: a sequence names sea, which isn't a stencil"
  expect refusal(`"hill"]`, `"hill"], ["hill", "sky"]`)
    == "job.json: the sequences put sky before itself"
  expect refusal("sequences", "sequence")
    == "job.json: line 9: sequence isn't allowed here. Did you mean sequences?"
}

test "a scan that can't be used is named" {
  Fs.files["job/small.png"] = samples.row_scan("#")
  expect refusal("sun.png", "small.png") == "small.png: it's 1 x 1 pixels, but the drawing is 8 x 1"
  expect refusal("sun.png", "job.json") == "job.json: it isn't a PNG file"
  expect refusal("sun.png", "../sun.png") == `job.json: "../sun.png" isn't inside the job's folder`
  expect refusal("sun.png", "moon.png") fails io.Error { reason: :missing, .. }
}

test "a job is read again if the end of a file changes what its pixels mean" {
  pixels = samples.packed(List.filled(33, u8(0)))
  for name in ["drawing", "sun", "sky", "scans/hill"] {
    Fs.files["job/{name}.png"] = samples.png_file(32, 1, 8, 0, [("IDAT", pixels)])
  }

  expect load("job").0.print.row(0, 0).cell(0) == [255; 32]
  Fs.files["job/sun.png"] = samples.png_file(32, 1, 8, 0, [("IDAT", pixels), ("tRNS", [0, 0])])
  expect load("job").0.print.row(0, 0).cell(0) == [0; 32]
}

test "a stencil is fixed only if job.json says true" {
  io.save(
    "job/job.json",
    samples.job_json.replace("240", `240, "fixed": true`).replace("9}", `9, "fixed": false}`),
  )
  expect load_with_sources("job").2.fixed() == [false, true, false]
  expect refusal("240", `240, "fixed": ` + each(`"yes"`, `"true"`, "1"))
    == `job.json: "stencils[1].fixed": must be true or false`
  expect refusal("240", `240, "fixed": null`) == `job.json: "stencils[1].fixed": is null`
}

test "a job's sources have the margin's ink, which the job leaves out" {
  io.save("job/job.json", samples.with_fields(samples.job_json, `"margin": {"left": 3}`))
  (job, _, sources) = load_with_sources("job")
  expect job.print == load("job").0.print
  expect job.print.row(1, 0).cell(0)[..8] == [0, 0, 0, 255, 255, 0, 0, 0]
  expect sources.scanned.row(1, 0).cell(0)[..8] == [0, 255, 255, 255, 255, 0, 0, 0]
  expect sources.drawing_file == io.read("job/drawing.png")
}

test "a copy of job.json keeps the settings, with default levels and one sequence" {
  settings = `"slip": 5, "margin": {"left": 3}, "contrast": 7`
  io.save(
    "job/job.json",
    samples.with_fields(samples.job_json, settings).replace("1.00", `0.123456789, "fixed": true`),
  )

  copied = load_with_sources("job").2.job_json("d.png", ["a.png", "b.png", "c.png"], [1, 0, 2])
  expect json.decode_strict<JobFile>(copied) == JobFile {
    paper: "#faf0dc",
    drawing: "d.png",
    stencils: [
      StencilEntry { name: "sun", scan: "a.png", color: "#FF0000", opacity: 1.0 },
      StencilEntry { name: "sky", scan: "b.png", color: "#0080ff", opacity: 1.0 },
      StencilEntry {
        name: "hill",
        scan: "c.png",
        color: "#006000",
        opacity: 0.123456789,
        fixed: true,
      },
    ],
    sequences: [["sky", "sun", "hill"]],
    slip: 5,
    margin: Margin { left: 3 },
    contrast: 7,
  }
}
