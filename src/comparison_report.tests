import ./delay { Coasts }
import ./helpers { motor_of, usual_setup }

test "the table is followed by the chosen motor, and its report" {
  headers = ["C6 18 70 3-P 0.011 0.023 Example", "C6 18 70 5.5 0.011 0.023 Frères Müller"]
  compared = comparison.make(usual_setup, headers.map(header => motor_of(header)))
  choice = compared.choice else panic("the second suits")
  expect write(compared) == """
    Motor                       Apogee       Ideal delay  Off the rod  Delay
    Example C6        258.6 to 289.2 m  5.231 to 5.717 s     16.2 m/s      -  no delay fits
    Frères Müller C6  258.6 to 289.2 m  5.231 to 5.717 s     16.2 m/s  5.5 s  best

    Fly the Frères Müller C6.
    {report.write(choice.request, choice.plan)}
    """
}

test "a motor with no flight has no values" {
  trials: List<Trial> = [Trial { title: "A", values: none, note: :intractable }]
  expect write(Comparison { trials, choice: none }) == """
    Motor  Apogee  Ideal delay  Off the rod  Delay
    A           -            -            -      -  can't be worked out

    No motor suits this rocket.

    """
}

test "the smaller ideal delay comes first, whichever end it's from" {
  (low_drag, high_drag) = each((delay.Time(-0.5), delay.Time(2)), (delay.Time(2), delay.Time(-0.5)))
  coasts = Coasts { low_drag, high_drag }
  expect cells(Values {
    smaller_apogee: 1.0,
    larger_apogee: 2.0,
    coasts,
    slower_rod_speed: 0.0,
    delay: 0,
  }) == ["1.0 to 2.0 m", "-0.500 to 2.000 s", "0.0 m/s", "0 s"]
}
