// Why nothing that a job reads back can be taken for an /error or a /canceled.
part of job

proof fn readings_are_not_errors(cells: [meaning.Cell], steps: [Step]) {
  claim every reading in read_during(cells, steps) { reading.address.size > "/canceled".size }
}
