test "a file that was once accepted isn't refused by a later scan" {
  known = File { sha256: "1", size: 1, references: References { needs: ["b.css"] } }
  scanned = each(Scan.not_plain_text, Scan.too_many_references)
  expect references_for(known, scanned) == known.references
  expect references_for(none, scanned) fails error.Error { status: 422, .. }
}
