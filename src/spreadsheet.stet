// Turns lines into CSV, and remembers for the proofs what each row was about.
part of export

type Spreadsheet {
  writer: csv.Writer,
  rows: ProofOnly<List<List<Text>>>,
  listed: ProofOnly<List<Subject>>,
}
  claim not @writer.escapes_formulas() and @writer.separator_byte() == ','
  claim csv.is_written_table(@writer.pending_text(), @rows, ',', false)
  claim is_table_of(@rows, @listed)

fn Spreadsheet.new() -> Spreadsheet {
  claim result.listed.size == 0

  // `for_people` would put an apostrophe before some terms, where it reads as a glottal stop.
  var writer = csv.Writer.for_programs(',')
  writer.write_row(header)
  proof csv.written_table_grows(writer.pending_text(), [], [header], 0, writer)
  Spreadsheet { writer, rows: proof_only([header]), listed: proof_only([]) }
}

fn Spreadsheet.add(edit self, line: Line, subject: ProofOnly<Subject>) {
  proved require line.is_about(subject)
  claim @listed == old @listed + [subject]

  cells = line.cells()
  prove shows(cells, subject)
  spec before = @writer.pending_text()
  @writer.write_row(cells)
  proof csv.written_table_grows(
    @writer.pending_text(),
    before,
    @rows + [cells],
    @rows.size,
    @writer,
  )
  @rows = proof_only(@rows + [cells])
  @listed = proof_only(@listed + [subject])
}

fn Spreadsheet.into_text(take self) -> Text {
  claim csv.rows(result, ',') == old @rows

  var writer = take @writer
  proof csv.written_table_reads_back(writer.pending_text(), old @rows, ',', false)

  // Without a byte-order mark, Excel garbles every accented letter.
  "\u{feff}{writer.take_text()}"
}

spec fn Line.is_about(self, subject: Subject) -> Bool {
  @entry == subject.account?.piece.entry
    and @find == subject.find
    and @outfit_status == verdict(subject.outfit)
    and match subject.account {
      some(account) => @number == account.current.text()
        and @registered_as == account.piece.label.text()
        and @note == note_on(account)
      none => @number == "" and @registered_as == ""
    }
    and @status == status_of(subject)
}
