import system { FakeLog, FakeStdout }

test "the demo speaks three languages" {
  var stdout = FakeStdout.new()
  code = with Console = edit stdout, Log = FakeLog.new() { main() }
  expect code == 0
  expect stdout.out.utf8_lossy().trim_end() == """
    English
      Mira found no axes.
      Oto found 2 axes.
      Mira found 21 royal axes.
      The axe broke!
      Royal axe sold.
      Ingot sold.
      21 days left
      4.5 stars
      22nd in 2027: 1,234,567
    Velmic
      Mira našla nič.
      Oto našel 2 sekiry.
      Mira našla 21 sekiru krala.
      Pukla sekira!
      Sekiru krala prodali.
      Ingot prodali.  [ingot from English]
      21 days left  [message from English]
      4,5 zvezdy
      22. v 2027: 1.234.567
    Sael
      ० hathal túvë Mira.
      २ hathalú túvë Oto.
      २१ royal axes túvë Mira.  [royal axe from English]
      El hathal rancë!
      Royal axe vancë.  [royal axe from English]
      İrith vancë.
      21 days left  [message from English]
      4.5 stars  [message from English]
      २२ëa mi २०२७: १२,३४,५६७
    Velmic, in 9 bytes
      Pukel š  [cut: needs 13 bytes]
    """
}
