// A test that says `with folder` gets an empty fake disk. That's for a file whose other tests say
// `with scenarios`, which brings a disk of its own.
import system { FakeDisk }

with Fs, Disk, FileInfo, FileControl = FakeDisk.new()
