// Tab stops only at the cursor, and the arrows do the rest.
pub view GridButton(is_current: Bool, is_linked: Bool, children: view(), ...button) {
  <button
    tabindex={if is_current { 0 } else { -1 }}
    class="plain spot"
    class.current={is_current}
    class.linked={is_linked}
    ...
  >
    children()
  </button>
}
