// How a final file is split into sections, and which files are refused.
import system
import server/scenarios { wait, write_file }
import ../main { with_machine }
import ./helpers/stand_ins { from_scratch, old_sums, runs, started, summing }
import ./helpers/uploads { deliver, header, old_file }
import ./helpers/watchers { expect_files, published, run_once, start_watching, stop }

test "a finished file is processed product by product" with scenarios {
  with_machine(() => {
    write_file("in/sales.csv", "{header}bed,1\nsofa,2\nbed,3\n")
    expect run_once().exit_code == 0
    expect published()
      == [("bed.out", "PRODUCT,UNITS\nBED,1\nBED,3\n"), ("sofa.out", "PRODUCT,UNITS\nSOFA,2\n")]
  })
}

test "a file with a bad row is refused" with scenarios {
  with_machine(() => {
    write_file("in/sales.csv", "{header}bed,1\n,2\n")
    refused = run_once()
    expect refused.exit_code == 1 and refused.stderr.contains("row 3: it names no product")
    expect runs() == [] and published() == []
  })
}

test "--max-row-bytes counts a row's line ending, and doesn't change a result's key"
    with scenarios {
  with_machine(() => {
    deliver("{old_file}wardrobe,10000\n")
    for (limit, row) in [(13, 1), (14, 5)] {
      refused = run_once("--max-row-bytes {limit}", summing)
      expect refused.exit_code == 1 and started() == ""
      expect refused.stderr.contains("not published: row {row}: it's longer than --max-row-bytes")
    }

    expect run_once("--max-row-bytes 15", summing).exit_code == 0
    expect published() == old_sums + [("wardrobe.out", "10000")]
    expect run_once(command: summing).stderr.contains("published 4 results: 4 reused, 0 run\n")
  })
}

test "a stray quote that swallows other rows has the file refused" with scenarios {
  with_machine(() => {
    deliver(old_file)
    expect run_once().exit_code == 0
    rest = each("sofa,2,\ndesk,3,36\" wide\nsofa,4,\n", "sofa,2,\"queen\n")
    deliver("product,units,note\nbed,1,\"king\n{rest}")
    refused = run_once()
    expect published() == from_scratch(old_file)
    expect refused.exit_code == 1 and refused.stderr.contains("not published: row 2: ")
  })
}

test "a cell may span lines, or have text after its quotes" with scenarios {
  with_machine(() => {
    ending = each("\n", "\r\n")
    top = "product,units,note{ending}"
    bed = `bed,1,"king` + ending + `size, 60"" wide"`
    (sofa, desk) = (`sofa,2,"L" shape` + ending, `desk,3,36" wide` + ending)
    is_bed_last = each(false, true)
    bed_rows = if is_bed_last { copy bed } else { bed + ending }
    deliver(top + if is_bed_last { sofa + desk + bed_rows } else { bed_rows + sofa + desk })
    expect run_once().exit_code == 0
    expect published() == [("bed.out", bed_rows), ("desk.out", desk), ("sofa.out", sofa)].map(
      ((name, rows)) => (copy name, (top + rows).upper_ascii())
    )
  })
}

test "a file whose rows end in CR alone is refused, and the earlier results stay" with scenarios {
  with_machine(() => {
    deliver("{header}bed,1\n")
    expect run_once().exit_code == 0
    deliver("product,units\rbed,10\rsofa,20\r")
    refused = run_once()
    expect published() == from_scratch("{header}bed,1\n")
    expect refused.exit_code == 1 and refused.stderr.contains("CR")
  })
}

test "a file with only a header is refused, and all the earlier results stay" with scenarios {
  with_machine(() => {
    process = start_watching()
    deliver(old_file)
    wait(3m)
    for file in [header, "{header}\n\n"] {
      deliver(file)
      wait(5s)
      expect published() == from_scratch(old_file)
    }

    expect process.stderr().count("no product rows") == 2
    stop(process)
    expect run_once().exit_code == 1 and published() == from_scratch(old_file)

    deliver(old_file)
    expect run_once().stderr.contains("published 3 results") and runs().size == 3
  })
}

test "a product is the first such column's bytes, without their quotes" with scenarios {
  with_machine(() => {
    deliver("product,units,product\nbed,1,x\n\"bed\",2,y\nBed,4,x\nbed ,8,x\n")
    expect run_once(command: summing).exit_code == 0
    expect_files([("bed.out", "3"), ("Bed.out", "4"), ("bed .out", "8")])
  })
}

test "the column and the separator can be chosen" with scenarios {
  with_machine(() => {
    write_file("in/sales.csv", "units;sku\n1,5;a/b\n")
    expect run_once("--column sku --separator ;").exit_code == 0
    expect published() == [("a%2Fb.out", "UNITS;SKU\n1,5;A/B\n")]
  })
}

// In a Path, these private-use characters stand for bytes that aren't UTF-8.
test "a product's name is the same on disk, whatever characters it has" with scenarios {
  with_machine(() => {
    product = each("\u{10fec3}\u{10fea9}", "\u{10feff}", "\u{10feff}".repeat(45))
    write_file("in/sales.csv", "{header}é,1\n{product},2\n")
    expect run_once().exit_code == 0
    expect published().map(((name, _)) => system.encode_file_name(name) else [])
      == ["é.out", "{product}.out"].map(name => copy name.bytes)
  })
}
