const too_large = Source.unsaved(1, Notation {})

test absence {
  too_large, true, false  => :too_large_in_other_tab
  too_large, true, true   => :too_large_in_other_tab
  too_large, false, false => :not_kept
  too_large, false, true  => :not_kept
  :missing, true, false   => :forgotten_in_other_tab
  :missing, true, true    => :not_kept
  :missing, false, false  => :not_pasted
  :missing, false, true   => :not_kept
}
