// These tests run the real main on a simulated machine.
import server/scenarios { CommandResult, run_command, write_file }
import ./fixtures { build }

fn with_tool(scene: fn()) { scenarios.run(main, autostart: false, scene) }

fn refusal(message: Str) -> CommandResult {
  CommandResult { exit_code: 2, stderr: "permrepair: {message}\n" }
}

test "rules that are missing or wrong are refused" with scenarios {
  with_tool(() => {
    expect run_command("preview archive --rules rules")
      == refusal("\"rules\": no such file or folder")

    write_file("rules", "644 755 .\n600 contracts\n")
    expect run_command("preview archive --rules rules")
      == refusal("line 2 of the rules: expected a mode for files, a mode for folders and a path")
  })
}

const theater_rules = """
  # files  folders  path
  444      555      finished
  600      700      contracts
  644      755      publicity
  644      755      pubilcity
  """

const theater = """
  755 archive/
  777 archive/contracts/
  666 archive/contracts/lead.pdf
  000 archive/finished/
  300 archive/finished/lear/
  777 archive/finished/lear/book.pdf
  700 archive/publicity/
  600 archive/publicity/poster.tif
  640 archive/publicity/still.tif
  hard archive/publicity/poster-copy.tif archive/publicity/poster.tif
  hard archive/publicity/signed.pdf archive/contracts/lead.pdf
  300 archive/workshop/
  666 archive/workshop/sketch.png
  777 elsewhere/
  666 elsewhere/diary
  hard elsewhere/still.tif archive/publicity/still.tif
  soft archive/contracts/diary ../../elsewhere/diary
  soft archive/publicity/more ../../elsewhere
  """

fn with_theater(scene: fn()) {
  with_tool(() => {
    build(theater)
    write_file("rules", theater_rules)
    scene()
  })
}

test "a preview shows the changes, the held files and the folders it can't see into"
    with scenarios {
  with_theater(() => {
    expected = """
      Would change:
        777 -> 700  contracts/
        000 -> 555  finished/
        700 -> 755  publicity/
        600 -> 644  publicity/poster-copy.tif
          also named  publicity/poster.tif

      Held because of hard links:
        stays 666, since its names disagree
          600  contracts/lead.pdf  (line 3: 600 700 contracts)
          644  publicity/signed.pdf  (line 4: 644 755 publicity)
        stays 640, since it has 2 names, with 1 found
          644  publicity/still.tif  (line 4: 644 755 publicity)

      Can't see into yet:
        000  finished/
        300  workshop/

      Rules that decide nothing that was seen:
        line 5: 644 755 pubilcity

      4 to change, 2 held, 0 problems, 2 folders not seen into, 2 skipped.

      """
    expect run_command("preview archive --rules rules")
      == CommandResult { exit_code: 1, stdout: expected }
  })
}
