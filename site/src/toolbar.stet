import icons { Icon }
import ./commands { Command, run }
import ./easel
import ./workshop

pub view Toolbar() {
  live is_blank = workshop.sketch.metal.is_empty()

  <div class="toolbar">
    <div class="segmented" role="group" aria-label="Tool">
      <Button command={:brush} aria-pressed={easel.tool == :brush}>
        <Icon name={icons.brush}/>
      </Button>
      <Button command={:box} aria-pressed={easel.tool == :box}><Icon name={icons.square}/></Button>
      <Button command={:oval} aria-pressed={easel.tool == :oval}>
        <Icon name={icons.circle}/>
      </Button>
      <Button command={:move} aria-pressed={easel.tool == :move}><Icon name={icons.move}/></Button>
    </div>
    <div class="segmented" role="group" aria-label="Paint with">
      <Button command={:metal} aria-pressed={easel.ink == :metal}>"Metal"</Button>
      <Button command={:erase} aria-pressed={easel.ink == :erase}>"Erase"</Button>
      <Button command={:keep} aria-pressed={easel.ink == :keep}>"Keep"</Button>
    </div>
    <div class="edits">
      <Button command={:turn} class="ghost icon" disabled={@is_blank}>
        <Icon name={icons.rotate_cw_square}/>
      </Button>
      <Button command={:mirror} class="ghost icon" disabled={@is_blank}>
        <Icon name={icons.arrow_left_right}/>
      </Button>
      <Button command={:clear} class="ghost icon" disabled={@is_blank}>
        <Icon name={icons.trash}/>
      </Button>
      <Button command={:undo} class="ghost icon" disabled={not workshop.can_undo}>
        <Icon name={icons.undo_2}/>
      </Button>
      <Button command={:redo} class="ghost icon" disabled={not workshop.can_redo}>
        <Icon name={icons.redo_2}/>
      </Button>
    </div>
  </div>
}

view Button(command: Command, children: view(), ...button) {
  <button
    aria-label={command.label}
    data-tip={command.tip}
    data-tip-keys={if command.keys.size == 1 { command.keys.upper_ascii() }}
    on.click={run(command)}
    ...
  >
    children()
  </button>
}
