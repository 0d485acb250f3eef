// Three tales, and the buttons that win them.

export const wolf = {
  title: "The Wolf and the Toll",
  agnes: ["Walk on", "Call the wolf a lapdog"],
  bruno: ["Walk on", "Walk on", "Drop the coin"],
}

export const stone = {
  title: "The Stepping Stone",
  agnes: ["Walk on", "Drop the key"],
  bruno: ["Walk on", "Walk on", "Bounce the bed to splinters"],
}

export const heron = {
  title: "The Heron and the Thrifty Troll",
  link: "/?fireside=1",
  agnes: ["Walk on", "Walk on", "Bounce the bed to splinters"],
  bruno: ["Swing the signpost off its nail"],
}

// The tale has to be on, at its opening card.
export function start_walk(tab, { agnes, bruno }) {
  return tab.press("Send Agnes out", ...agnes, "Send Bruno out", ...bruno, "Send Pip out")
}
