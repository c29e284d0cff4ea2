// The hare, folded from paper and facing right.
pub view Hare() {
  <svg viewBox="0 0 124 118" width="100%" aria-hidden="true">
    <path fill="#a8794d" d="M79 47 54 4l17 5 19 32ZM70 92h11l-2 19 9 6H71Z"/>
    <path fill="#fffaf0" d="M20 80 7 77 1 90l8 10 12-2Z"/>
    <path fill="#bd8c5a" d="M78 52l16 16-6 24-28 13H24l-8-21 18-22 24-7Z"/>
    <path fill="#cfa070" d="M34 62l24-7 20-3-16 34Z"/>
    <path fill="#f3e2c5" d="M94 68l-6 24-12 5 6-31Z"/>
    <path fill="#a8794d" d="M24 105l-3-23 21-12 20 16-6 21Z"/>
    <path fill="#cfa070" d="M24 104h32l14 13H28ZM76 86l12 2 3 23 11 6H84Z"/>
    <path fill="#cfa070" d="M85 44 78 0l14 10 5 32ZM78 45l19-7 23 18-4 9-24 6-14-10Z"/>
    <path fill="#e9aa9a" d="M89 38 83 10l7 5 3 22Z"/>
    <path fill="#f3e2c5" d="M120 56l-4 9-24 6 12-13Z"/>
    <path fill="#33231a" d="M115 52l8 4-5 5Z"/>
    <circle cx="99" cy="50" r="5" fill="#fffaf0"/>
    <circle cx="100" cy="50" r="3" fill="#33231a"/>
  </svg>
}
