// Words the lines that the server sends.
import ./files { File }
import ./receiver { Counts, Report }
import ./segment { Label }

// The errors with which we end a conversation.
pub table Refusal | line: Str {
  bad_command     | "error bad command\n"
  idle            | "error idle\n"
  over_quota      | "error over quota\n"
  server_full     | "error server full\n"
  shutting_down   | "error shutting down\n"
}

// The line that comes before a file's bytes.
pub fn file_line(file: File) -> Text { "file {label_text(file.label)}\n" }

// The lines of a report that come after its files.
pub fn summary(report: Report) -> Text {
  var text = ""
  for replay in report.replays {
    text.add("partial {label_text(replay.label)}\n")
    for range in replay.ranges {
      text.add("replay {replay.label.id} {range.start} {range.end}\n")
    }
  }

  add_done_line(edit text, report.counts)
  text
}

fn add_done_line(edit text: Text, counts: Counts) {
  text.add("done frames={counts.frames} damaged={counts.damaged} alignments={counts.alignments}")
  text.add(" segments={counts.segments} malformed={counts.malformed} corrupt={counts.corrupt}")
  text.add(" breaks={counts.breaks}")
  if counts.repairs is some(repairs) {
    text.add(" repaired={repairs.repaired} corrected={repairs.corrected}")
  }

  text.add("\n")
}

fn label_text(label: Label) -> Text { "{label.id} {label.size} {label.checksum.hex(8)}" }
