// Records that earlier versions wrote still open.
import codec
import server/scenarios { write_file }
import ../main { on_new_machine, output }

// The log's two files in base 64, as the program wrote them before it had corrections. They hold
// the club of `two_weeks`, with the cap then set to 1.
const older_log = """
  CjIxODQyMTM0OTYgMSAKCjEyMjQ0Nzk4NjIgMTUgwfu7IYOvFl1Oz1cCABkgTgoKMzQ1MjI1MjIyMiA0NyDBA+CCeDDfMBqg
  uw2CeaDY80NhdWtDQXVrCgo5NjIxMjAxMjIgODggwQPggngw3zAa4MgQgnmg2PNEdGVybkRUZXJuCgoyMDEzNTAwMjc4IDEz
  MCDBRrKD3zA6savtgnmg2PNGd2VlayAxRldlZWsgMRsAwOHkZENhdWuFhC2nZoq3e8eW38FC2xmUERqAbQ0atHcOGqC7DRq0
  dw5EdGVyboWELadmird7x5bfwULbGeQMGgAXERo7JBAa4MgQGjskEAoKMjgxMDY3MjQ0OSAyNTcgwfu7IYOvFl1Oz1cCABmI
  EwoKMzIwNzYwOTEyOSAyOTAgwUayg98wOrGr7YJ5oNjzRndlZWsgMkZXZWVrIDIbAFBI0GRDYXVrhYQtp2aKt3vHlt/BQtsZ
  xA4aCIENGrVpDxqAbQ0aiQcQRHRlcm6FhC2nZoq3e8eW38FC2xnGDBriBxEawTQPGgAXERoQjw4KCjE3NDI3NjA2OTQgNDE3
  IMH7uyGDrxZdTs9XAgABCgoyNjQ2ODI0NTY5ID00NDgKAAAAAAAAAAAAAAAAAAAAAAAAAAAAAAAAAAAAAAAAAAAAAAAAAAAA
  AAAAAAAAAAAAAAAAAAAAAAAAAAAAAAAAAA==
  """

const older_spare = """
  Ci0tLS0tLS0tLS0tLS0tLS0tLS0tLS0tLS0tLS0tLS0tLS0tLS0tLS0tLS0tLS0tLS0tLS0tLS0tLS0tLS0tCg==
  """

fn with_older_record(scene: fn()) {
  on_new_machine(() => {
    for (file, text) in [("data/club.0", older_log), ("data/club.1", older_spare)] {
      write_file(file, codec.from_base64(text.replace("\n", "")) else panic("that's base 64"))
    }

    scene()
  })
}

test "a boat in a record from before there were reratings can be rerated" with scenarios {
  with_older_record(() => {
    expect output("rerate Auk 950000") == "Rerated Auk from 885000 to 950000.\n"
    expect output("ratings") == "Boat   Rating\nAuk    950000\nTern  1116130\n"
  })
}

test "races that were saved before there were corrections have their own settings" with scenarios {
  with_older_record(() => {
    _ = output("amend 'Week 1'", "Auk,1:05:00")
    expect output("ratings") == "Boat   Rating\nAuk    920385\nTern  1076818\n"
    expect output("settings") == "cap 1, window 2, trim 0\n"
  })
}
