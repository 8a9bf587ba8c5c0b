test "every kind of move is written with its time, and the autopilot's with its mark" {
  var logged = LoggedNight(:long_night, 9999)
  logged.toggle_dish(:a)
  logged.toggle_channel(7)
  logged.advance_to(3)
  logged.fly()
  logged.advance_to(120)
  logged.make(:calibrate, :trainee)
  logged.advance_to(121)
  expect name(logged) == "dishes-the-long-night-9999.txt"
  expect write(logged) == """
    Dishes log 1
    The long night, sky 9999
    22:00 exclude A
    22:00 drop 8
    22:03 include A auto
    22:03 restore 8 auto
    22:03 accept auto
    00:00 calibrate
    00:01 end

    """
}
