import system { FakeLog, FakeStdout }

test "the demo speaks three languages" {
  var stdout = FakeStdout.new()
  code = with Console = edit stdout, Log = FakeLog.new() { main() }
  expect code == 0
  expect stdout.out.utf8_lossy().trim_end() == """
    English
      Mira found no axes.
      Oto found 2 axes.
      Mira found 21 royal axes.
      The axe broke!
      21 days left
    Velmic
      Mira našla nič.
      Oto našel 2 sekiry.
      Mira našla 21 sekiru krala.
      Pukla sekira!
      21 days left  [message from English]
    Sael
      0 hathal túvë Mira.
      2 hathalú túvë Oto.
      21 royal axes túvë Mira.  [royal axe from English]
      El hathal rancë!
      21 days left  [message from English]
    Velmic, in 9 bytes
      Pukel š  [cut: needs 13 bytes]
    """
}
