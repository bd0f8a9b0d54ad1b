// Backups that no pattern ignores, and renames to another ending, which look like them.
import server/scenarios { CommandResult, write_file }
import ./disk { copy_with_time, link, move, move_by_copy, save, write_dated }
import ./firms { in_firm, plan, plan_backup, with_anns_plan }
import ./runs { ann, answer, bob, expect_anns, ignore, refused, said, status }

test "a save that keeps a backup leaves both files protected, until the holder decides"
    with scenarios {
  in_firm(() => {
    _ = ann("reserve /q/other")
    save("/q/other", "tunnel, wider", keeping: "/q/other.bak")
    doubt = "dibs: warning: the evidence for ann's drawing (#1) fits /q/other.bak and /q/other. "
      + "Each stays protected until `dibs decide -n 1 FILE`\n"
    for path in ["/q/other", "/q/other.bak"] {
      expect bob("reserve {path}")
        == CommandResult { exit_code: 1, stderr: "dibs: {path}: reserved by ann (#1)\n{doubt}" }
    }

    expect bob("check /p/a") == said("/p/a is free")
    expect ann("check /p/a").stderr == doubt
    expect ann("release /q/other.bak").exit_code == 1
    expect bob("decide /q/other.bak").exit_code == 1
    expect ann("decide /q/other") == said("reservation #1 is for /q/other, and no other file")
    expect bob("reserve /q/other.bak") == said("reserved /q/other.bak for bob (#2)")
    expect bob("reserve /q/other") == refused("/q/other: reserved by ann (#1)")
  })
}

test "a drawing that's renamed and then saved with a backup stays protected" with scenarios {
  with_anns_plan(() => {
    if each(false, true) { ignore("*.bak") }
    move(plan, "/road/plan2.dwg")
    save("/road/plan2.dwg", keeping: "/road/plan2.bak")
    expect_anns("/road/plan2.dwg")
    expect bob("reserve /road/plan2.dwg").stderr
      .contains("the evidence for ann's drawing (#1) fits")
    expect ann("decide /road/plan2.dwg").exit_code == 0
    expect status() == ["#1 ann", "  /road/plan2.dwg"] and ann("status").stderr == ""
  })
}

test "a drawing that's saved with a backup and then moved stays protected" with scenarios {
  with_anns_plan(() => {
    if each(false, true) { ignore("*.bak") }
    save(plan, keeping: plan_backup)
    move(plan, "/tunnel/plan.dwg")
    expect_anns("/tunnel/plan.dwg")
  })
}

test "a drawing that's linked as a backup and then moved to another disk stays protected"
    with scenarios {
  with_anns_plan(() => {
    (backup, pattern) =
      each((plan_backup, "*.idle"), (plan_backup, "*.bak"), ("/road/plan.0001.dwg", "*.????.dwg"))
    ignore(pattern)
    link(plan, backup)
    move_by_copy(plan, "/vault/other.dwg")
    expect_anns("/vault/other.dwg")
  })
}

test "a rename that keeps the ending, or a save with a backup, leaves a neighbor's save free"
    with scenarios {
  with_anns_plan(() => {
    if each(false, true) { move(plan, "/road/plan2.dwg") } else { save(plan, keeping: plan_backup) }
    save("/road/m.rvt")
    expect bob("check /road/m.rvt") == said("/road/m.rvt is free")
  })
}

test "a rename to another ending draws in a neighbor's save and a new copy with its time"
    with scenarios {
  with_anns_plan(() => {
    copy_with_time(plan, "/tunnel/spare.dwg")
    move(plan, "/road/plan.dxf")
    save("/road/m.rvt")
    drawn_in: List<Text> = ["/road/m.rvt", "/tunnel/spare.dwg"]
    for path in drawn_in {
      expect answer(bob("check {path}")) == refused("{path}: reserved by ann (#1)")
    }

    expect ann("decide /road/plan.dxf").exit_code == 0
    for path in drawn_in { expect bob("check {path}") == said("{path} is free") }
  })
}

test "a rename to another ending leaves plain copies and older files free" with scenarios {
  with_anns_plan(() => {
    copy_with_time(plan, "/tunnel/old.dwg")
    _ = status()
    write_file("/road/copy.dwg", "the plan")
    move(plan, "/road/plan.dxf")
    expect bob("check /tunnel/old.dwg /road/copy.dwg")
      == said("/tunnel/old.dwg is free\n/road/copy.dwg is free")
    expect ann("check /road/plan.dxf") == said("/road/plan.dxf is yours")
  })
}

test "a plain copy is free beside a rename to another ending, even after an edit in place"
    with scenarios {
  with_anns_plan(() => {
    edited = each("the plot", "the longer plan")
    write_dated(plan, edited, time: 3)
    write_file("/road/copy.dwg", edited)
    move(plan, "/road/plan.dxf")
    expect bob("check /road/copy.dwg") == said("/road/copy.dwg is free")
  })
}
