// What the parser keeps true from one step to the next, to prove the claim on `parse`.
part of blocks

// The parser has read the page as far as `at`.
spec fn Parser.is_sound(self, at: Int) -> Bool {
  @document.keeps_out_of_code()
    and (every block in @document.blocks { block.end <= at })
    and (every _, definition in @document.definitions { definition.start < at })
    and @is_past_code(at)
    and match @open {
      :paragraph(open) => @is_past_code(open.start)
        and @is_past_code(open.last_line)
        and open.last_line <= at
        and open.end <= at
      :html(open, _) => @is_past_code(open.start) and open.end <= at
      :nothing | :fenced(_) | :table(_) => true
    }
}

spec fn Parser.is_past_code(self, at: Int) -> Bool {
  every code in @document.code_lines { code.end <= at }
}
