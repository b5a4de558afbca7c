test "at every aim her arms keep their length, her hands are on the bolt, and she's on the stage" {
  for stand in [50.0, 100.0, 750.0] {
    for half_degrees in -160..=160 {
      aim = Aim(stand, F64(half_degrees) / 2.0)
      pose = pose_for(aim)
      for arm in pose.arms {
        expect (arm.hand - arm.shoulder).length().is_near(65.0, 4.0)
        hand = pose.body + arm.hand - aim.start()
        expect hand.dot(aim.heading()).abs() < 15.0 and hand.length() < 45.0
      }

      // She's 84 cm across, and the stage goes on for 18 cm past each side of the floor.
      expect 24.0 <= pose.body.x <= 776.0 and 600.0 < pose.body.y < 635.0
    }
  }
}
