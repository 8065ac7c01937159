test "reads the locks that the kernel lists for a descriptor" {
  fdinfo = """
    pos:\t0
    flags:\t0100002
    lock:\t1: FLOCK  ADVISORY  WRITE 359 00:13:11691 0 EOF
    lock:\t2: POSIX  ADVISORY  READ 359 00:13:11691 0 EOF
    lock:\t3: OFDLCK ADVISORY  READ -1 00:13:11691 0 EOF
    """

  expect listed_locks(fdinfo) == [
    Lock { kind: :whole_file, mode: :exclusive },
    Lock { kind: :process_owned, mode: :shared },
    Lock { kind: :open_file, mode: :shared },
  ]
}

expect listed_locks("pos:\t0\n") == []

expect listed_locks("lock:\t1: LEASE  ACTIVE    READ 359 00:13:11691 0 EOF") fails UnknownLock {
  ..,
}

test "a call that fails is a failure, and not a refused lock" {
  expect carry_out(:lock(-1, Lock { kind: each(Kind.all), mode: :shared })) fails _
}
