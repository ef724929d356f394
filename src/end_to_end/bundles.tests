// A bundle is issued whole, and its cover sheet and its number stay as they were.
import server/scenarios {
  CommandResult, check_all_or_nothing, check_concurrent, main_host, read_file, remove_file,
  run_command, write_file,
}
import ./harness { contents, on_day, prepare_second_bundle, refusal, with_project }

test "whatever fails, a bundle is issued whole or not at all" with scenarios {
  set_time_limit(300s)
  is_second = each(false, true)
  with_project(() => {
    if is_second { prepare_second_bundle() }
    check_all_or_nothing("run p --today 2021-03-08", reads: ["report p --today 2021-03-08"])
  })
}

test "two commands at once act as if one ran after the other" with scenarios {
  set_time_limit(120s)
  first = each("run", "report")
  second = each("run", "report")
  with_project(
    () => check_concurrent("{first} p --today 2021-03-08", "{second} p --today 2021-03-08")
  )
}

test "an edited cover sheet is noticed, and the original can be printed" with scenarios {
  with_project(() => {
    _ = on_day(1, "run p")
    path = "p/issued/T-0001/cover.html"
    original = contents(path)
    if each(false, true) {
      remove_file(path)
    } else {
      write_file(path, original.replace("03-01", "02-01"))
    }

    edited = read_file(path)
    expect on_day(2, each("run p", "report p")).stderr.contains("cover.html was changed or removed")
    expect read_file(path) == edited
    for name in ["1", "T-0001"] {
      expect run_command("cover p {name}") == CommandResult { stdout: original }
    }

    for name in ["0", "2", "x"] {
      expect run_command("cover p {name}") == refusal("there's no transmittal {name}")
    }
  })
}

test "every cover sheet is checked, and not just the first or the latest" with scenarios {
  with_project(() => {
    prepare_second_bundle()
    _ = on_day(8, "run p")
    path = "issued/T-000{each(1, 2)}/cover.html"
    write_file("p/{path}", "edited")
    expect on_day(9, "run p").stderr
      == "submittals: warning: {path} was changed or removed: the command `cover` prints the original\n"
  })
}

test "an old cover sheet that can't be read doesn't hide a new bundle" with scenarios {
  with_project(() => {
    prepare_second_bundle()
    main_host().edit_disk(disk => disk.denied.push("p/issued/T-0001/cover.html"))
    ran = on_day(8, "run p")
    expect read_file("p/issued/T-0002/cover.html") is not none
    expect ran.exit_code == 0 and ran.stdout.starts_with("Issued T-0002.")
    expect ran.stderr.starts_with("submittals: warning: issued/T-0001/cover.html can't be read")
  })
}

test "an old, lost or damaged ledger can't reuse a number" with scenarios {
  with_project(() => {
    prepare_second_bundle()
    backup = contents("p/ledger.json")
    _ = on_day(8, "run p")

    behind = refusal("T-0002 was issued, but isn't in ledger.json: restore the latest ledger")
    write_file("p/ledger.json", backup)
    expect on_day(9, "run p") == behind
    remove_file("p/ledger.json")
    expect on_day(9, "run p") == behind

    write_file("p/ledger.json", backup.first_bytes(99))
    expect on_day(9, "run p").stderr.starts_with("submittals: ledger.json is damaged")
    expect contents("p/ledger.json") == backup.first_bytes(99)
  })
}
