import ../state/commands { Action }

// A button for a command, which gives it its name and the shortcut in its tooltip.
pub view Tool(does: Action, is_on: Bool? = none, children: view()) {
  command = commands.all.first_where(it => it.id == does) else panic("every action is listed")

  <button
    class="ghost tool"
    aria-label={command.label}
    aria-pressed={is_on}
    data-tip={command.label}
    data-tip-keys={command.keys.replace("mod", "ctrl")}
    disabled={not commands.is_possible(does)}
    on.click={commands.run(does)}
  >
    children()
  </button>
}
