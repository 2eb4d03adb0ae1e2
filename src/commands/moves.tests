// `growth --moves`.
import server/scenarios { run_command }
import ../main { february, january, printed, with_visits }

test "where nothing moved, --moves changes no answer or refusal" with scenarios {
  with_visits(january, february, () => {
    paths = ["", "home/eve", "swap", "var/db", "opt"].map(path => "jan feb {path}")
    for operands in paths + ["jan jan", "jan jan.txt", "missing feb", "jan feb -n 0"] {
      expect run_command("growth {operands} --moves") == run_command("growth {operands}")
    }
  })
}

test "--moves shows the growth that a moved file would hide" with scenarios {
  with_visits("629145600 win.img\n10 log\n", "629145600 vm/win.img\n90 log\n", () => {
    expect run_command("growth jan feb --moves") == printed([
      "+80  +80 B  /log  (was 10 B)",
      "  0    0 B  everything else",
      "+80  +80 B  total of /  (was 600.0 MiB)",
      "moved /win.img -> /vm/win.img  (was 600.0 MiB)",
    ])
  })
}

const before_moves = """
  500 /var/lib/state
  600 /home/bob/todo
  104857600 /home/vm/old.img
  2097152 /edge/kept/k
  3145728000 /var/lib/db/orders
  1048576000 /var/lib/db/users
  10485760 /var/log/app.log
  629145600 /home/bob/win.img
  2097152 /edge/half/p
  2097152 /edge/half/q
  1048575 /edge/small/s
  1048576 /edge/one/u
  3145728 /edge/a.iso
  2097152 /tie/a.b/in/f
  2097152 /tie/a/in/f
  4194304 /tie/c/g\n
  """

const after_moves = """
  500 /var/lib/state
  600 /home/bob/todo
  104857600 /home/vm/old.img
  2097152 /edge/kept/k
  3187671040 /data/db/orders
  1048576000 /data/db/users
  62914560 /var/log/app.log
  629145600 /home/vm/win.img
  2097152 /edge/half2/p
  1048576 /edge/half2/r
  1048575 /edge/small2/s
  1048576 /edge/one2/u
  3145728 /edge/b.iso
  2097152 /edge/copy/k
  2097152 /tie/x/in/f
  3145728 /tie/y/g
  5242880 /tie/z/g\n
  """

test "only --moves sees the growth inside a moved folder" with scenarios {
  with_visits(before_moves, after_moves, () => {
    expect run_command("growth jan feb --moves -n 2") == printed([
      "+52,428,800  +50.0 MiB  /var/log/app.log  (was 10.0 MiB)",
      "+41,943,040  +40.0 MiB  /data/db/orders  (was 2.9 GiB)",
      " +3,145,728   +3.0 MiB  everything else",
      "+97,517,568  +93.0 MiB  total of /  (was 4.6 GiB)",
      "moved /var/lib/db/ -> /data/db/  (was 3.9 GiB)",
      "moved /home/bob/win.img -> /home/vm/win.img  (was 600.0 MiB)",
      "and 4 more moved",
    ])
    expect run_command("growth jan feb") == printed([
      "+4,236,247,040   +3.9 GiB  /data/  (new)",
      "-4,194,304,000   -3.9 GiB  /var/lib/db/  (gone)",
      "   +55,574,528  +53.0 MiB  everything else",
      "   +97,517,568  +93.0 MiB  total of /  (was 4.6 GiB)",
    ])
  })
}

test "with --moves, what left PATH is simply gone" with scenarios {
  with_visits(before_moves, after_moves, () => {
    expect run_command("growth jan feb /home --moves") == printed([
      "0  0 B  everything else",
      "0  0 B  total of /home/  (was 700.0 MiB)",
      "moved /home/bob/win.img -> /home/vm/win.img  (was 600.0 MiB)",
    ])
    expect run_command("growth jan feb /var --moves") == printed([
      "-4,194,304,000   -3.9 GiB  /var/lib/db/  (gone)",
      "   +52,428,800  +50.0 MiB  everything else",
      "-4,141,875,200   -3.9 GiB  total of /var/  (was 3.9 GiB)",
    ])
  })
}

test "halves, small folders, renamed files and copies aren't moves" with scenarios {
  with_visits(before_moves, after_moves, () => {
    expect run_command("growth jan feb /edge --moves") == printed([
      "-3,145,728  -3.0 MiB  /edge/a.iso  (gone)",
      "+3,145,728  +3.0 MiB  /edge/b.iso  (new)",
      "+2,097,152  +2.0 MiB  /edge/copy/  (new)",
      "-2,097,152  -2.0 MiB  /edge/half/  (gone)",
      "+1,048,576  +1.0 MiB  /edge/half2/r  (new)",
      "-1,048,575  -1.0 MiB  /edge/small/  (gone)",
      "+1,048,575  +1.0 MiB  /edge/small2/  (new)",
      "         0       0 B  everything else",
      "+1,048,576  +1.0 MiB  total of /edge/  (was 11.0 MiB)",
      "moved /edge/half/p -> /edge/half2/p  (was 2.0 MiB)",
      "moved /edge/one/ -> /edge/one2/  (was 1.0 MiB)",
    ])
  })
}

test "the match that shares most wins, then the one with the least sizes, then the first path"
    with scenarios {
  with_visits(before_moves, after_moves, () => {
    expect run_command("growth jan feb /tie --moves") == printed([
      "+3,145,728  +3.0 MiB  /tie/y/  (new)",
      "-2,097,152  -2.0 MiB  /tie/a.b/  (gone)",
      "+1,048,576  +1.0 MiB  /tie/z/g  (was 4.0 MiB)",
      "         0       0 B  everything else",
      "+2,097,152  +2.0 MiB  total of /tie/  (was 8.0 MiB)",
      "moved /tie/c/ -> /tie/z/  (was 4.0 MiB)",
      "moved /tie/a/ -> /tie/x/  (was 2.0 MiB)",
    ])
  })
}

test "a folder that moved unchanged isn't paired with a larger new one" with scenarios {
  kept = "1 vm/notes\n1 pool/notes\n"
  before = "{kept}{30 << 30} vm/web/disk.img\n"
  after = "{kept}{30 << 30} pool/web/disk.img\n{50 << 30} pool/db/disk.img\n"
  with_visits(before, after, () => {
    expect run_command("growth jan feb --moves") == printed([
      "+53,687,091,200  +50.0 GiB  /pool/db/  (new)",
      "              0        0 B  everything else",
      "+53,687,091,200  +50.0 GiB  total of /  (was 30.0 GiB)",
      "moved /vm/web/ -> /pool/web/  (was 30.0 GiB)",
    ])
  })
}

pub const before_data = """
  32212254720 /mnt/data/vm/web/disk.img
  500 /mnt/data/vm/notes
  600 /mnt/data/pool/notes
  1000 /mnt/data/ann/app.log
  5242880 /mnt/data/mail/mbox
  4294967296 /mnt/data/vm/git/repo.pack\n
  """

pub const after_data = """
  32212254720 /mnt/data/pool/web/disk.img
  53687091200 /mnt/data/pool/db/disk.img
  500 /mnt/data/vm/notes
  600 /mnt/data/pool/notes
  8589935592 /mnt/data/ann/app.log
  5242880 /mnt/data/ann/mbox
  7516192768 /mnt/data/pool/ci/repo.pack
  6442450944 /mnt/data/pool/scm/repo.pack\n
  """

test "the root's report on a disk listed as /mnt/data starts there, and /mnt's starts at /mnt"
    with scenarios {
  with_visits(before_data, after_data, () => {
    expect run_command("growth jan feb --moves") == printed([
      "+53,687,091,200  +50.0 GiB  /mnt/data/pool/db/  (new)",
      " +8,589,934,592   +8.0 GiB  /mnt/data/ann/app.log  (was 1000 B)",
      " +7,516,192,768   +7.0 GiB  /mnt/data/pool/ci/  (new)",
      " +2,147,483,648   +2.0 GiB  /mnt/data/pool/scm/repo.pack  (was 4.0 GiB)",
      "              0        0 B  everything else",
      "+71,940,702,208  +67.0 GiB  total of /  (was 34.0 GiB)",
      "moved /mnt/data/vm/web/ -> /mnt/data/pool/web/  (was 30.0 GiB)",
      "moved /mnt/data/vm/git/ -> /mnt/data/pool/scm/  (was 4.0 GiB)",
      "moved /mnt/data/mail/mbox -> /mnt/data/ann/mbox  (was 5.0 MiB)",
    ])
    expect run_command("growth jan feb -n 2") == printed([
      "+99,857,989,632  +93.0 GiB  /mnt/data/pool/  (was 600 B)",
      "-32,212,254,720  -30.0 GiB  /mnt/data/vm/web/  (gone)",
      " +4,294,967,296   +4.0 GiB  everything else",
      "+71,940,702,208  +67.0 GiB  total of /  (was 34.0 GiB)",
    ])
    expect run_command("growth jan feb --watch /mnt/data") == printed([
      "+71,940,702,208  +67.0 GiB  /mnt/data/  (was 34.0 GiB)",
      "              0        0 B  everything else",
      "+71,940,702,208  +67.0 GiB  total of /  (was 34.0 GiB)",
    ])
    expect run_command("growth jan feb /mnt -n 2") == printed([
      "+99,857,989,632  +93.0 GiB  /mnt/data/pool/  (was 600 B)",
      "-36,507,222,016  -34.0 GiB  /mnt/data/vm/  (was 34.0 GiB)",
      " +8,589,934,592   +8.0 GiB  everything else",
      "+71,940,702,208  +67.0 GiB  total of /mnt/  (was 34.0 GiB)",
    ])
  })
}
