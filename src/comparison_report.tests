import ./delay { Coasts }
import ./helpers { made_up_flights, motor_of, usual_setup }

test "the table is followed by the chosen motor, and its report" {
  headers = ["C6 18 70 3-P 0.011 0.023 Example", "C6 18 70 5.5 0.011 0.023 Frères Müller"]
  compared = comparison.make(usual_setup, headers.map(header => motor_of(header)))
  choice = compared.choice else panic("the second suits")
  expect write(compared) == """
    Motor                       Apogee       Ideal delay  Off the rod  Delay
    Example C6        258.6 to 289.2 m  5.231 to 5.717 s     16.2 m/s      -  no delay fits
    Frères Müller C6  258.6 to 289.2 m  5.231 to 5.717 s     16.2 m/s  5.5 s  best

    Fly the Frères Müller C6.
    {report.write(choice.suitable.request, choice.suitable.plan())}
    """
}

test "a motor with no flight has no values" {
  trials: List<Trial> = [Trial { title: "A", finding: :no_flight(:intractable) }]
  expect write(Comparison { trials, choice: none }) == """
    Motor  Apogee  Ideal delay  Off the rod  Delay
    A           -            -            -      -  can't be worked out

    No motor suits this rocket.

    """
}

test "the smaller ideal delay comes first, whichever end it's from" {
  (low_drag, high_drag) = each((delay.Time(-0.5), delay.Time(2)), (delay.Time(2), delay.Time(-0.5)))
  flights = made_up_flights(Coasts { low_drag, high_drag }, (80.0, 70.0), rod_speed: 0.0)
  values = Values { flights, smaller_apogee: 1.0, larger_apogee: 2.0 }
  expect row(Trial { title: "A", finding: :out_of_limits(:too_slow, values, 0) }, is_best: false)
    == ["A", "1.0 to 2.0 m", "-0.500 to 2.000 s", "0.0 m/s", "0 s", "too slow off the rod"]
}
