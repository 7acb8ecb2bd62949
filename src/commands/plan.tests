// What `plan` prints and writes, in a scene with no required places and no spill.
import server/scenarios { CommandResult, read_file }
import /src/main { run_plan, with_street }

with scenarios

test "plan prints its changes, and writes the tilts and each location's antenna" {
  with_street(() => {
    expect run_plan() == CommandResult {
      stdout: """
        Change  From  To  People served
        West      0°  6°          1,320

        Antenna      Beam  Tilt  Near edge  Center  Far edge        Width
        West     65° x 8°    6°      170 m   285 m     859 m  off the map
        East     65° x 8°   12°      105 m   141 m     213 m        184 m

                                    Before   After
        People served                1,120   1,320
        Lost to interference           200       0
        Signal too weak                  0       0
        Required locations covered  0 of 0  0 of 0

        """,
    }

    expect read_file("maps/tilts.csv") == """
      number,antenna,tilt_before,tilt_after,served_before,served_after
      1,West,0.00,6.00,520,520
      2,East,12.00,12.00,600,800

      """
    expect read_file("maps/before.csv") == "1,1,1,1,1,1,1,1,0,2,2,2\n".repeat(2)
    expect read_file("maps/after.csv") == "1,1,1,1,1,1,1,1,2,2,2,2\n".repeat(2)
  })
}
