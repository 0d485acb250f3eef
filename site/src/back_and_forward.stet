// Back or Forward can bring this page back without reloading it, after its tale has been played on
// in another.

pub helper watch(on.leave, on.come_back) {
  task notice_coming_back {
    loop {
      await Window.wait_for(["pagehide"])
      on.leave()
      await Window.wait_for(["pageshow"])
      on.come_back()
    }
  }
}
