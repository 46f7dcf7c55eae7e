part of sheet

pub proof fn lands_on_label(sheet: Sheet, branch: Int) {
  require sheet.is_sound(), sheet.has(branch), sheet.is_branch(branch)

  claim program_start <= sheet.target(branch) <= sheet.end()
    and sheet.is_label(sheet.target(branch))

  prove goes_to(sheet.listing()[branch], sheet.target(branch))
  prove branches_to(sheet.listing(), sheet.target(branch)) > 0
}
