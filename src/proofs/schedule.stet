// Why a section's lines aren't printed in two pieces.
part of schedule

proof fn neighbors_differ(lines: [Line]) {
  decreases lines.size

  spec runs = lines.chunks_by(line => line.work.section)
  claim if lines.size > 0 { runs[0][0].work.section == lines[0].work.section }
  claim every k in 1..runs.size { runs[k - 1][0].work.section != runs[k][0].work.section }

  if lines.size > 0 { neighbors_differ(lines[runs[0].size..]) }
}
