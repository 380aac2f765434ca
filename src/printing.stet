// Writes a report for a person to read.

import ./judging { Finding }
import ./report { Report }

const max_printed_items = 5

pub fn text_of(report: Report) -> Text {
  suspects = report.suspects.size.with_noun("suspect", "suspects")
  var out = "{suspects} in {report.requests.with_noun("request", "requests")}\n"
  for at, finding in report.suspects { out.add("\n{at + 1}. {describe(finding)}") }

  if not report.noise.is_empty() { out.add("\nNoise\n") }
  for finding in report.noise {
    mark = if finding.is_muted { " (muted)" } else { "" }
    out.add("   {title(finding)}: {counts_text(finding)}{mark}\n")
  }

  if not report.unused.is_empty() { out.add("\nUnused\n") }
  for each in report.unused { out.add("   {printable("{each}")}\n") }
  out
}

fn describe(finding: Finding) -> Text {
  var out = "{title(finding)}: {reason(finding)} (score {finding.score.to_fixed(1)})\n"
  out.add("   {counts_text(finding)}\n")
  for sample in finding.samples {
    place = if sample.path == finding.path { "" } else { " at {sample.path}" }
    change = "{sample.old_value} -> {sample.new_value}"
    out.add("   {printable("{sample.request}{place}: {change}")}\n")
  }

  for item in finding.items.first_items(max_printed_items) {
    out.add("   {item.path}: new differed {item.new_differed}\n")
  }

  more = finding.items.size - max_printed_items
  if more > 0 {
    out.add("   and {more.with_noun("more item", "more items")}\n")
  }

  out
}

fn title(finding: Finding) -> Text { "{finding.path} ({finding.aspect.name.replace("_", " ")})" }

fn reason(finding: Finding) -> Text {
  counts = finding.counts
  match finding.verdict {
    :always_agreed => "the old copies always agreed"
    :agreed_for_key => "the old copies always agreed under these keys"
    :beyond_noise => "new stood out {counts.new_stood_out} times, against {counts.old_stood_out()}"
    :beyond_noise_for_key => "new stood out too often under these keys"
    :one_sided => {
      side = finding.one_sided else return "new was alone too often"
      "new was alone {side.direction.name} {side.new_alone} times, against {side.old_alone}"
    }
    :noise => "noise"
  }
}

fn counts_text(finding: Finding) -> Text {
  counts = finding.counts
  "seen {finding.seen}, old differed {counts.old_differed}, new differed {counts.new_differed}"
}

// Requests and replies come from outside, and mustn't be able to forge a line or drive a terminal.
fn printable(text: Str) -> Text {
  var out = ""
  for char in text.chars {
    out.push_char(if char.is_unsafe_to_print() or char is '\n' | '\t' { '\u{fffd}' } else { char })
  }

  out
}
