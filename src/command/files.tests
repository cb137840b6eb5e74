// How the command reads folders and files, and refuses damaged ones.
import server/scenarios { run_command, write_file }
import ../sketches { sketch }
import ./runs { lines_of, pgm_of, refusal, with_cut, with_machine }

test "a missing or empty folder is refused" with scenarios {
  with_cut(() => {
    write_file("other/a.png", "")
    expect run_command("cels none") == refusal("none: no such file or folder")
    expect run_command("other cut") == refusal("other: it has no .pgm files")
  })
}

test "frames are in the order of their numbers, and other files and subfolders are passed over"
    with scenarios {
  with_machine(() => {
    write_file("d/A1.pgm", pgm_of("123 456"))
    write_file("d/old/B1.pgm", pgm_of("787 878"))
    write_file("f/f10.pgm", pgm_of("991239999 994569787 999999878"))
    write_file("f/f2.pgm", pgm_of("123999999 456999787 999999878"))
    write_file("f/f9.pgm", pgm_of("912399999 945699787 999999878"))
    write_file("f/._f2.pgm", "not a picture")
    write_file("f/notes.txt", "cut 12")
    expect lines_of(run_command("d f --patch-size 2 --sheet"))[1..] == [
      "1 / f2.pgm / 1 / A1 / 0 / 0 / 6 / 6 / found",
      "2 / f9.pgm / 1 / A1 / 1 / 0 / 6 / 6 / found",
      "3 / f10.pgm / 1 / A1 / 2 / 0 / 6 / 6 / found",
    ]
  })
}

test "a plain frame that lacks rows is refused, though the frame before it is sound"
    with scenarios {
  with_machine(() => {
    write_file("d/A1.pgm", pgm_of("123 456"))
    write_file("f/1.pgm", pgm_of("912399 945699 999999"))
    write_file("f/2.pgm", "P2\n6 3\n9\n9 1 2 3 9 9\n")
    expect run_command("d f --patch-size 2") == refusal("f/2.pgm: it ends before its last pixel")
  })
}

test "a damaged file is named, and nothing is printed" with scenarios {
  with_cut(() => {
    file = each("cels/torn.pgm", "cut/f5.pgm")
    write_file(file, "P5 2 2 255\nabc")
    expect run_command("cels cut{each("", " --exposure", " --only open")}")
      == refusal("{file}: it ends before its last pixel")
  })
}

test "damage is refused even if the file has about a byte for each pixel" with scenarios {
  with_cut(() => {
    (contents, reason) = each(
      ("P5 2 2 255\nabcde", "it goes on after its last pixel"),
      ("P5 2 2 256\nabcd", "it ends before its last pixel"),
      ("P2 2 2 255\n1 2", "it ends before its last pixel"),
      ("P5 2 2 99\nabcd", "a pixel isn't a number from 0 to the header's largest"),
    )
    write_file("cut/f5.pgm", contents)
    expect run_command("cels cut") == refusal("cut/f5.pgm: {reason}")
  })
}

// Returns a binary file with a byte for each pixel.
fn bytes_of(header: Str, text: Str) -> List<u8> {
  concat([header, sketch(text).pixels.map(color => u8(color))])
}

test "binary frames are read as plain ones are, whether or not they repeat" with scenarios {
  with_cut(() => {
    header = each("P5 5 2 255\n", "P5 5 2 9\n", "P5 #{"-".repeat(300)}\n5 2 9\n")
    texts = ["81238 84568", "81238 84568", "81238 84578", "88123 88457", "88123 88457"]
    for number in 0..40 {
      write_file("plain/{number}.pgm", pgm_of(texts[number % 5]))
      write_file("binary/{number}.pgm", bytes_of(header, texts[number % 5]))
    }

    // These have the same bytes as the frame before, in another shape.
    write_file("plain/1.pgm", pgm_of("81 23 88 45 68"))
    write_file("binary/1.pgm", bytes_of("P5 2 5 9\n", "81 23 88 45 68"))
    expected = run_command("cels plain --sheet --patch-size 2")
    expect expected.exit_code == 0 and run_command("cels binary --sheet --patch-size 2") == expected
  })
}

test "a frame with colors over 255 leaves no trace in the next ones" with scenarios {
  with_machine(() => {
    write_file("one/tile.pgm", "P2 2 2 9 1 2 3 4")
    write_file("mixed/1.pgm", "P2 2 2 300 300 300 300 300")
    for number in 2..=40 {
      write_file("mixed/{number}.pgm", bytes_of("P5 2 2 9\n", "12 34"))
    }

    expect run_command("one mixed --patch-size 2").stdout.lines()
      == ["frames  motion  where   drawing", "2-40    hold    at 0,0  tile"]
  })
}

test "a repeated frame still has to agree with its own header" with scenarios {
  with_cut(() => {
    for number in 0..40 {
      write_file("held/{number}.pgm", bytes_of("P5 2 1 9\n", "18"))
    }

    write_file("held/1.pgm", bytes_of("P5 2 1 7\n", "18"))
    write_file("held/30.pgm", "P5")
    reason = "a pixel isn't a number from 0 to the header's largest"
    expect run_command("cels held") == refusal("held/1.pgm: {reason}")
  })
}
