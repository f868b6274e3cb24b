import ../state/commands { Command }

pub view CommandButton(command: Command, children: view(), ...button) {
  <button
    aria-label={command.label}
    data-tip={command.label}
    data-tip-keys={command.keys.replace("plus", "+")}
    disabled={not commands.is_possible(command)}
    on.click={commands.run(command)}
    ...
  >
    children()
  </button>
}
