/* The piano needs more room than a form usually has. */
form { max-width: none }
