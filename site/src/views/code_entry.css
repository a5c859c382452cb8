/* The dialog is drawn among the top bar's buttons, whose words don't wrap. */
form { white-space: normal }
input { min-height: 56px; font: 1.5rem var(--font-code) }
