import ../score { Tassel }

pub view TasselBadge(tassel: Tassel, is_earned: Bool, ...svg) {
  <svg
    class="inked tassel {tassel.name}"
    class.earned={is_earned}
    viewBox="0 0 32 44"
    aria-hidden="true"
    ...
  >
    <path d="M16 2v6M11 20 5 40q11 4 22 0l-6-20z"/>
    <path d="M13 30l-1 10M19 30l1 10" stroke-width="2"/>
    <circle cx="16" cy="15" r="8"/>
  </svg>
}
