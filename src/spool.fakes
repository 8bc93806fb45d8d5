// A fake disk, whose $TMPDIR is the folder scratch. A test that uses a spool gets it by
// `with spool`.
import clock { FakeRandom }
import system { FakeDisk, FakeEnv }

fn disk() -> FakeDisk {
  var fake = FakeDisk.new()
  fake.files["scratch/other"] = []
  fake
}

with Fs, Disk, FileInfo, FileControl = disk(),
  Env = FakeEnv { vars: Map.of_pairs([("TMPDIR", "scratch")]), arguments: [] },
  Random = FakeRandom.new()
