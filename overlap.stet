// Reads a conversation transcript as it streams in, and makes a timeline for each speaker.
