.link-hint { color: var(--faded); font-size: .9em }
.unfollowed { padding: .4em 1em; border: 2px solid; background: var(--paper); color: var(--no); font-size: 1.1em; font-weight: 700; line-height: 1.25; text-align: center; text-wrap: balance }
